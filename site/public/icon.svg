<svg xmlns="http://www.w3.org/2000/svg" viewBox="0 0 32 32">
  <path d="M16 1 32 14H28V31H4V14H0Z" fill="#8c3a62"/>
  <path d="M17 24V11Q22 12 22 17" fill="none" stroke="#ffdc85" stroke-width="2.4" stroke-linejoin="round"/>
  <circle cx="14.2" cy="24" r="4" fill="#ffdc85"/>
</svg>
