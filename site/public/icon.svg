<svg xmlns="http://www.w3.org/2000/svg" viewBox="0 0 32 32" stroke="#33261c" stroke-width="1.5">
  <circle cx="6.5" cy="13" r="5" fill="#f97b16"/>
  <circle cx="16" cy="6.5" r="5" fill="#1f8fff"/>
  <circle cx="25.5" cy="13" r="5" fill="#a349ec"/>
  <ellipse cx="16" cy="23" rx="9" ry="7.5" fill="#fff3dc"/>
</svg>
