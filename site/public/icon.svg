<svg xmlns="http://www.w3.org/2000/svg" viewBox="0 0 32 32">
  <path d="M 10 2 h 12 C 14 12 27 12 27 20 Q 27 26 21 30 H 11 Q 5 26 5 20 C 5 12 18 12 10 2" fill="#c4744a"/>
</svg>
