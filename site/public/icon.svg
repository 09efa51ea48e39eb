<svg xmlns="http://www.w3.org/2000/svg" viewBox="-4 -8 48 48">
  <rect x="-4" y="-8" width="48" height="48" rx="10" fill="#262056"/>
  <path d="M32 8l7.5 3L32 13.5z" fill="#ffc46b"/>
  <path d="M0 12l11 4c4 0 7-2 8-6a7.2 7.2 0 0 1 14 2c2 10-4 17-12 17c-6 0-10-3-12-8z" fill="#fff1d0"/>
  <circle cx="28" cy="9.5" r="1.6" fill="#262056"/>
</svg>
