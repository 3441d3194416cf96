// The eight people, each drawn from the chest up in a square of 100 units.
import ../rules/cast { Person }

pub type Mood = calm | talking | glad

data Colors { skin: Literal, clothes: Literal }

table colors_of(person: Person) -> Colors {
  :mira  => Colors { skin: "#b9784a", clothes: "#d98e1f" }
  :otto  => Colors { skin: "#f0b592", clothes: "#3f7fa6" }
  :suki  => Colors { skin: "#f3cfa5", clothes: "#b5476b" }
  :tariq => Colors { skin: "#a8693f", clothes: "#3f8560" }
  :ada   => Colors { skin: "#f6c9a8", clothes: "#f7f1e4" }
  :bram  => Colors { skin: "#e2a277", clothes: "#e9e6dc" }
  :cleo  => Colors { skin: "#7c4a2d", clothes: "#6d4a9e" }
  :dov   => Colors { skin: "#e8b994", clothes: "#3b3a4a" }
}

const dark = "#2c1d16"

// A round picture of someone, to go beside their name.
pub view Portrait(person: Person, mood: Mood = :calm) {
  <svg class="portrait tint-{person.name}" viewBox="4 2 92 92" aria-hidden="true">
    <Figure person={person} mood={mood}/>
  </svg>
}

pub view Figure(person: Person, mood: Mood) {
  colors = colors_of(person)

  <g data-person={person.name} stroke-linecap="round" stroke-linejoin="round">
    <BackHair person={person}/>
    <path d="M14 100C14 82 30 75 50 75S86 82 86 100Z" fill={colors.clothes}/>
    <Costume person={person}/>
    <path d="M43 64V77Q50 84 57 77V64Z" fill={colors.skin}/>
    <path d="M43 66V72Q50 77 57 72V66Z" fill="#00000022"/>
    <circle cx="31" cy="52" r="4" fill={colors.skin}/>
    <circle cx="69" cy="52" r="4" fill={colors.skin}/>
    <ellipse cx="50" cy="50" rx="19" ry="21" fill={colors.skin}/>
    <Hair person={person}/>
    <Face mood={mood}/>
  </g>
}

view Face(mood: Mood) {
  <circle cx="38" cy="56" r="3.4" fill="#e0503830"/>
  <circle cx="62" cy="56" r="3.4" fill="#e0503830"/>
  <path d="M50 51Q47 56 51 56.5" fill="none" stroke="#00000045" stroke-width="1.4"/>
  if mood == :glad {
    <path
      d="M39.5 50Q42 46 44.5 50M55.5 50Q58 46 60.5 50"
      fill="none"
      stroke={dark}
      stroke-width="1.8"
    />
  } else {
    <circle cx="42" cy="49" r="2.1" fill={dark}/>
    <circle cx="58" cy="49" r="2.1" fill={dark}/>
  }
  match mood {
    :calm => <path d="M46 63Q50 65 54 63" fill="none" stroke="#5a1d18" stroke-width="1.7"/>
    :talking => <ellipse class="talking" cx="50" cy="64" rx="3.6" ry="3.2" fill="#5a1d18"/>
    :glad => <path d="M44 61.5Q50 71 56 61.5Z" fill="#5a1d18"/>
  }
}

view BackHair(person: Person) {
  match person {
    :mira => <path
      d="M50 20C26 20 24 44 25 58S20 80 18 88H82C80 80 74 72 75 58S74 20 50 20Z"
      fill="#b8372b"
    />
    :suki => {
      <path d="M34 10L64 24M68 9L38 25" stroke="#c2452f" stroke-width="2"/>
      <circle cx="50" cy="21" r="10" fill="#1f1a24"/>
      <path d="M27 66C22 20 78 20 73 66Q50 72 27 66Z" fill="#1f1a24"/>
    }
    :ada => <path
      d="M31 38a8 8 0 0 0-4 14a8 8 0 0 0 6 14H67a8 8 0 0 0 6-14a8 8 0 0 0-4-14Z"
      fill="#c8622a"
    />
    :cleo => {
      <circle cx="50" cy="34" r="24" fill="#d9d6de"/>
      <circle cx="29" cy="46" r="9" fill="#d9d6de"/>
      <circle cx="71" cy="46" r="9" fill="#d9d6de"/>
    }
    :dov => <path d="M30 36Q22 52 28 62H72Q78 52 70 36Z" fill="#e9e5dc"/>
    else => {}
  }
}

view Costume(person: Person) {
  match person {
    :mira => <path d="M28 80Q44 98 74 100H58Q36 96 22 84Z" fill="#b8372b"/>
    :otto => <path d="M32 78V100H68V78H63V88H37V78Z" fill="#8a5a36"/>
    :suki => <path d="M40 76L54 96M60 76L44 100" stroke="#f8e7c8" stroke-width="4"/>
    :tariq => <path d="M41 76L46 100H54L59 76Z" fill="#f1e2bd" stroke="#d9a83a" stroke-width="2"/>
    :ada => <path d="M38 76Q50 92 62 76L54 88L58 97L50 91L42 97L46 88Z" fill="#c23b2e"/>
    :bram => <path d="M27 82H73M19 89H81M16 96H84" stroke="#274a73" stroke-width="3.4"/>
    :cleo => <path
      d="M37 79Q50 96 63 79"
      fill="none"
      stroke="#fdf8ec"
      stroke-width="4"
      stroke-dasharray="0 4.6"
    />
    :dov => <path d="M36 77L50 96L64 77" fill="none" stroke="#a8382e" stroke-width="5"/>
  }
}

// Hats, beards and spectacles are drawn here too, since they go over the head.
view Hair(person: Person) {
  match person {
    :mira => {
      <path d="M30 50C28 22 72 22 70 50Q62 44 50 34Q38 44 30 50Z" fill="#24160f"/>
      <path
        d="M28 48C26 18 74 18 72 48Q66 28 50 28T28 48Z"
        fill="#b8372b"
        stroke="#f0bd4a"
        stroke-width="1.4"
      />
      <circle cx="30" cy="60" r="3.4" fill="none" stroke="#f0bd4a" stroke-width="1.6"/>
      <circle cx="70" cy="60" r="3.4" fill="none" stroke="#f0bd4a" stroke-width="1.6"/>
    }
    :otto => {
      <path d="M35 36Q26 38 30 50Q35 46 35 36ZM65 36Q74 38 70 50Q65 46 65 36Z" fill="#8b6b4d"/>
      <path d="M38 43L46 42M54 42L62 43" stroke="#8b6b4d" stroke-width="2.8"/>
      <path
        d="M50 57C42 54 38 62 32 58C34 66 46 64 50 60C54 64 66 66 68 58C62 62 58 54 50 57Z"
        fill="#8b6b4d"
      />
    }
    :suki => <path d="M30 50C26 20 74 20 70 50L66 42H34Z" fill="#1f1a24"/>
    :tariq => {
      <path d="M31 48C28 82 72 82 69 48Q67 60 58 59Q50 56 42 59Q33 60 31 48Z" fill="#2b1c14"/>
      <ellipse cx="50" cy="64" rx="7" ry="4" fill="#a8693f"/>
      <path d="M30 44Q30 32 36 32H64Q70 32 70 44Q50 32 30 44Z" fill="#2b1c14"/>
      <path d="M34 36L38 16H62L66 36Q50 32 34 36Z" fill="#a52f2a"/>
      <path d="M50 16Q66 14 68 30" fill="none" stroke="#f0bd4a" stroke-width="2"/>
    }
    :ada => {
      <path d="M31 46Q40 44 44 38Q56 46 69 46L66 34H34Z" fill="#c8622a"/>
      <path
        d="M33 37V26C20 22 28 8 39 12C43 3 57 3 61 12C72 8 80 22 67 26V37Z"
        fill="#fffdf7"
        stroke="#d8cdb8"
        stroke-width="1.2"
      />
      <path d="M34 30H66" stroke="#d8cdb8" stroke-width="1.2"/>
    }
    :bram => {
      <path d="M30 46C26 86 74 86 70 46Q68 66 58 68Q50 71 42 68Q32 66 30 46Z" fill="#c98a35"/>
      <path d="M31 38C30 14 70 14 69 38Z" fill="#274a73"/>
      <rect x="29" y="33" width="42" height="9" rx="4" fill="#1c3757"/>
      <circle cx="50" cy="18" r="5" fill="#c23b2e"/>
    }
    :cleo => {
      <path d="M30 46C30 22 70 22 70 46Q58 42 50 34Q42 42 30 46Z" fill="#d9d6de"/>
      <path d="M38 26L36 14L44 20L50 10L56 20L64 14L62 26Q50 22 38 26Z" fill="#e8b53a"/>
      <circle cx="30" cy="59" r="2.4" fill="#fdf8ec"/>
      <circle cx="70" cy="59" r="2.4" fill="#fdf8ec"/>
    }
    :dov => {
      <path d="M31 52Q30 76 50 90Q70 76 69 52Q64 60 56 59Q50 56 44 59Q36 60 31 52Z" fill="#f4f1ea"/>
      <circle cx="42" cy="49" r="6" fill="#ffffff55" stroke="#6b4a1f" stroke-width="1.4"/>
      <circle cx="58" cy="49" r="6" fill="#ffffff55" stroke="#6b4a1f" stroke-width="1.4"/>
      <path d="M32 39V28H68V39Q50 33 32 39Z" fill="#2b2a38"/>
      <path d="M50 15L82 25L50 33L18 25Z" fill="#3b3a4a"/>
      <path d="M50 24L76 28V40" fill="none" stroke="#f0bd4a" stroke-width="1.8"/>
    }
  }
}
