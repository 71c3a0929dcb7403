<svg xmlns="http://www.w3.org/2000/svg" viewBox="0 0 32 32">
  <rect width="32" height="32" rx="7" fill="#1c1510"/>
  <path d="M7 16a9 10 0 0 1 18 0" fill="none" stroke="#f3e7cf" stroke-width="2.5"/>
  <path d="M4 17h7v10H4z" fill="#6fdcd0"/>
  <path d="M12.5 17h7v10h-7z" fill="#ff9ec4" opacity=".35"/>
  <path d="M21 17h7v10h-7z" fill="#f0b44c"/>
</svg>
