<svg xmlns="http://www.w3.org/2000/svg" viewBox="-15 -19 32 32">
  <path fill="#ff7a2e" d="M9 -9.5Q16 -9.5 15.5 -7Q13 -4.5 9 -5.5Z"/>
  <path fill="#ffd43b" stroke="#5a3d00" d="M-13 -5Q-7 0 0 -3.5A6 6 0 1 1 8 -2.7Q12 0 10.5 4Q9 8 0 8Q-13 8 -13 -5Z"/>
  <circle cx="6.3" cy="-9" r="1.3"/>
</svg>
