// Textures and shapes that all the drawings share. Their sizes are in millimeters.

pub const lens_radius = 900.0

pub view Patterns() {
  <svg class="patterns" aria-hidden="true">
    <defs>
      <clipPath id="lens"><circle r={lens_radius}/></clipPath>
      <pattern id="corrugation" width="280" height="10" patternUnits="userSpaceOnUse">
        <rect width="110" height="10" fill="black" opacity="0.13"/>
      </pattern>
      <pattern id="ribs" width="1534" height="10" patternUnits="userSpaceOnUse">
        <rect x="140" width="1254" height="10" fill="black" opacity="0.3"/>
      </pattern>
      <pattern
        id="hatch"
        width="420"
        height="420"
        patternUnits="userSpaceOnUse"
        patternTransform="rotate(45)"
      >
        <rect width="36" height="420" fill="black" opacity="0.13"/>
      </pattern>
      <pattern id="paving" width="900" height="900" patternUnits="userSpaceOnUse">
        <path d="M0 0H900M0 0V900" stroke="black" stroke-width="50" opacity="0.1"/>
      </pattern>
      <pattern id="ripples" width="3600" height="2400" patternUnits="userSpaceOnUse">
        <path
          d="M200 600q300 -260 600 0t600 0M2000 1800q300 -260 600 0t600 0"
          fill="none"
          stroke="white"
          stroke-width="60"
          opacity="0.45"
        />
      </pattern>
    </defs>
  </svg>
}
