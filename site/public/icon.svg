<svg xmlns="http://www.w3.org/2000/svg" viewBox="0 0 32 32">
  <rect width="32" height="32" rx="7" fill="#23235a"/>
  <path d="M4 27V15q0-8 9-8h9q6 0 6 7v11h-3.5v-7H21v9h-5v-5H9v5Z" fill="#deae74"/>
  <path d="M20 9q-6-1-5 5t5 4Z" fill="#a9653f"/>
  <circle cx="24" cy="12.5" r="1.2" fill="#2a1620"/>
</svg>
