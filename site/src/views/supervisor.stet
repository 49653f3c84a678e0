// The supervisor, who watches from a porthole. He looks straight ahead, so as not to give a hint.

pub table Mood | brows: Str                                | mouth: Str {
  watchful     | "M38 52 H54 M66 52 H82"                   | "M55 88 H65"
  pleased      | "M38 52 Q46 46 54 51 M66 51 Q74 46 82 52" | "M53 86 Q60 93 67 86"
  appalled     | "M38 48 L55 55 M65 55 L82 48"             | "M54 91 Q60 81 66 91 Z"
}

pub view Supervisor(mood: Mood) {
  <svg
    class="supervisor {mood.name}"
    viewBox="0 0 120 120"
    role="img"
    aria-label="The supervisor looks {mood.name}"
  >
    <path fill="#343b33" d="M14 122 Q18 98 48 95 H72 Q102 98 106 122 Z"/>
    <path fill="#fffdf6" d="M46 94 L60 120 L74 94 Z"/>
    <path fill="#b98a1f" d="M56 101 H64 L62 106 L65 122 H55 L58 106 Z"/>
    <g class="skin">
      <circle cx="32" cy="66" r="6"/>
      <circle cx="88" cy="66" r="6"/>
      <rect x="33" y="32" width="54" height="68" rx="26"/>
    </g>
    <g class="hat">
      <path fill="#22281f" d="M34 40 Q33 11 60 11 Q87 11 86 40 Z"/>
      <path fill="#545c4e" d="M34 32 H86 V38 H34 Z"/>
      <rect fill="#22281f" x="23" y="37" width="74" height="6" rx="3"/>
    </g>
    <g class="lines">
      <circle fill="#fffdf6" cx="47" cy="63" r="8"/>
      <circle fill="#fffdf6" cx="73" cy="63" r="8"/>
      <path d="M55 62 Q60 59 65 62"/>
      <path stroke-width="5" d="M47 63 V64 M73 63 V64"/>
      <path stroke-width="3.5" d={mood.brows}/>
      <path d={mood.mouth}/>
    </g>
    <path fill="#6d6558" d="M39 84 Q46 71 60 75 Q74 71 81 84 Q68 85 60 80 Q52 85 39 84 Z"/>
    <ellipse fill="#d9a27c" cx="60" cy="72" rx="5" ry="5.5"/>
  </svg>
}
