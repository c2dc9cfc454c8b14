<svg xmlns="http://www.w3.org/2000/svg" viewBox="0 0 32 32">
  <path d="M7 2h5q5 0 5 5v8h8q5 0 5 5v5q0 5-5 5H7q-5 0-5-5V7q0-5 5-5z" fill="#efc583" stroke="#c98a3f" stroke-width="2"/>
  <circle cx="9.5" cy="10" r="4" fill="#d81e3b"/>
  <circle cx="22" cy="22.5" r="4" fill="#45240f"/>
</svg>
