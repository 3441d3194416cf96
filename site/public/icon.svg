<svg xmlns="http://www.w3.org/2000/svg" viewBox="0 0 32 32">
  <circle cx="16" cy="16" r="15" fill="#f2bb45"/>
  <circle cx="16" cy="16" r="11.5" fill="none" stroke="#a3701a" stroke-width="1.5"/>
  <path d="M11.5 9.5v13M20.5 9.5v13M11.5 16h9" stroke="#7d2a18" stroke-width="3" stroke-linecap="round"/>
</svg>
