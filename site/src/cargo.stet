// The things to lift. Each is drawn hanging from the origin, and is `height` tall.
import ./job { Cargo }

pub const height = 1.7

pub view Drawing(cargo: Cargo) {
  <g class="cargo">
    <path class="sling" d="M-22 30L0 0L22 30"/>
    match cargo {
      :hot_tub => <HotTub/>
      :piano => <Piano/>
      :tank => <Tank/>
      :safe => <Safe/>
      :tree => <Tree/>
      :bell => <Bell/>
      :elephant => <Elephant/>
    }
  </g>
}

view HotTub() {
  <path fill="#f7c933" d="M-6 31q0-7 7-6a5 5 0 1 1 8-2l4 1-4 2q2 3 0 5Z"/>
  <path fill="#b9814f" d="M-33 34H33L29 68H-29Z"/>
  <path class="line" d="M-17 36v32M0 36v32M17 36v32M-32 46H32M-30 59H30"/>
  <rect fill="#8fd3e0" x="-36" y="30" width="72" height="7" rx="3"/>
}

view Piano() {
  <path fill="#4a3434" d="M-30 22H30V68H24V60H-24V68H-30Z"/>
  <rect fill="#fffaf0" x="-33" y="42" width="66" height="9" rx="1"/>
  <path class="keys" d="M-28 45H30"/>
  <rect fill="#fffaf0" x="-9" y="27" width="18" height="11"/>
}

view Tank() {
  <path fill="#5d8f98" d="M-26 28L0 15L26 28V68H-26Z"/>
  <path class="line" d="M-26 29H26M-26 60H26"/>
  <path fill="#d9f3f7" d="M0 34q8 11 7 15a7 7 0 0 1-14 0q-1-4 7-15Z"/>
}

view Safe() {
  <rect fill="#4f7263" x="-25" y="22" width="50" height="46" rx="4"/>
  <rect class="line" x="-19" y="28" width="38" height="34" rx="2"/>
  <circle fill="#e8c56a" cx="-3" cy="45" r="8"/>
  <path class="line" d="M-3 45v-6M13 39v12"/>
}

view Tree() {
  <path fill="#7a5a3c" d="M-3 52V34H3V52Z"/>
  <path
    fill="#7fa35c"
    d="M-18 40a11 11 0 0 1-4-20a14 14 0 0 1 22-9a14 14 0 0 1 22 9a11 11 0 0 1-4 20Z"
  />
  <path fill="#cd7a4e" d="M-16 50H16L12 68H-12Z"/>
}

view Bell() {
  <circle fill="#7a5a2c" cy="63" r="5"/>
  <path fill="#d6a443" d="M-31 62q11-8 12-28a19 20 0 0 1 38 0q1 20 12 28Z"/>
  <path class="line" d="M-24 54H24M-19 34H19"/>
}

view Elephant() {
  <path class="line" d="M-30 38q-7 4-6 13"/>
  <path
    fill="#a3adba"
    d="M-30 68V40q0-17 20-17H8q6-6 15-4q13 3 13 18v14q0 5 5 4v6q-12 2-12-10v-5q-5 3-11 2V68H6V58H-18V68Z"
  />
  <path fill="#8b96a5" d="M17 25q-15-4-14 11q2 12 13 7Z"/>
  <rect fill="#d2493c" x="-16" y="23" width="12" height="35"/>
  <circle fill="#27313d" cx="27" cy="32" r="1"/>
}
