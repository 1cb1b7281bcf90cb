<svg xmlns="http://www.w3.org/2000/svg" viewBox="0 0 48 48">
  <circle cx="24" cy="24" r="24" fill="#f0d9a8"/>
  <path d="M27 14q11-1 7 14M16 29q-5-2-6-9" fill="none" stroke="#3d2417" stroke-width="3" stroke-linecap="round"/>
  <path d="M19 9h10l-2 4v8a10 10 0 1 1-6 0v-8ZM22 9l2-5l2 5" fill="#3d2417"/>
  <path d="M16 31l3-3l3 3l2-3l2 3l3-3l3 3" fill="none" stroke="#e9a800" stroke-width="1.5"/>
  <rect x="15" y="38" width="18" height="5" rx="2.5" fill="#b23a2e"/>
</svg>
