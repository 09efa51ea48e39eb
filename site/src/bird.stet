// A bird in the color of its surroundings' text, with its feet at the bottom.
pub view Bird(is_singing: Bool = false) {
  <svg class="bird" class.singing={is_singing} viewBox="0 0 40 34" aria-hidden="true">
    <path class="legs" d="M19 27v7M24 27v7"/>
    <g class="body">
      <path class="beak upper" d="M32 8l7.5 3H32z"/>
      <path class="beak lower" d="M32 11h6.5L32 13.5z"/>
      <path d="M0 12l11 4c4 0 7-2 8-6a7.2 7.2 0 0 1 14 2c2 10-4 17-12 17c-6 0-10-3-12-8z"/>
      <path class="wing" d="M11 19c4-1 9-3 13-1c0 7-9 8-13 1z"/>
      <circle class="eye" cx="28" cy="9.5" r="1.4"/>
    </g>
  </svg>
}
