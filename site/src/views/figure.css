.portrait {
  flex: none;
  width: var(--portrait-size, 3rem);
  height: var(--portrait-size, 3rem);
  border-radius: 50%;
  background: color-mix(in srgb, var(--tint) 32%, #fff7e4);
  box-shadow: 0 0 0 1.5px color-mix(in srgb, var(--tint) 70%, var(--ink));
}

.talking {
  transform-box: fill-box;
  transform-origin: center;
  animation: talk 0.22s ease-in-out 5 alternate;
}

@keyframes talk {
  to { transform: scaleY(0.3); }
}
