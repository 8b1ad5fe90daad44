// A brush drawing of someone in the posture Single Whip, inside an open circle.
import ../../share/fault { BodyArea }

// `area` is drawn in red. The words beside the figure say the same, so screen readers skip it.
pub view Figure(area: BodyArea? = none) {
  <svg class="figure" viewBox="0 0 240 240" aria-hidden="true">
    <Ring/>
    if area is some(marked) {
      (x, y, width, height) = halo(marked)
      <ellipse class="halo" cx={x} cy={y} rx={width} ry={height}/>
    }
    <path
      class="legs"
      class.marked={area == :legs}
      d="M158 184Q161 166 158 152Q140 143 119 138Q98 166 72 184"
    />
    <path class="feet" class.marked={area == :feet} d="M158 187H176M69 186L80 189"/>
    <path class="waist" class.marked={area == :waist} d="M121 88Q122 112 119 136"/>
    <path
      class="arms"
      class.marked={area == :arms}
      d="M181 70L178 85Q165 97 153 98Q138 95 121 85Q92 90 64 76Q56 76 55 87"
    />
    <circle class="head" class.marked={area == :head} cx="122" cy="61" r="12"/>
    if area == :breath {
      <path class="breath marked" d="M143 55Q149 61 143 67M152 50Q162 61 152 72"/>
    }
  </svg>
}

// The stroke is a filled shape, so that it can taper as a brush's does.
view Ring() {
  <path
    class="ring"
    d="M150 12C92-3 22 34 11 104C1 174 56 232 122 231C184 230 232 181 230 118C229 83 212 52 184 32C208 55 223 85 223 119C223 177 178 221 122 221C62 221 13 169 23 106C33 44 94 12 147 25C157 26 159 15 150 12Z"
  />
}

// The middle of the wash behind a part of the body, and its half width and half height.
table halo(area: BodyArea) -> (Int, Int, Int, Int) {
  :feet   => (121, 188, 68, 15)
  :legs   => (122, 160, 56, 33)
  :waist  => (120, 114, 25, 36)
  :arms   => (118, 85, 78, 25)
  :head   => (122, 61, 26, 26)
  :breath => (120, 120, 30, 30)
}
