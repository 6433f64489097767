<svg xmlns="http://www.w3.org/2000/svg" viewBox="0 0 32 32">
  <ellipse cx="16" cy="20" rx="15" ry="10" fill="#6cc644"/>
  <circle cx="8" cy="10" r="6" fill="#f0512f"/>
  <circle cx="24" cy="10" r="6" fill="#f0512f"/>
  <path d="M8 7v6M24 7v6M7 21q9 6 18 0" fill="none" stroke="#12302f" stroke-width="2" stroke-linecap="round"/>
</svg>
