<svg xmlns="http://www.w3.org/2000/svg" viewBox="0 0 32 32">
  <circle cx="16" cy="16" r="15" fill="#1b2240"/>
  <path d="M16 8l7 4v8l-7 4-7-4v-8z" fill="#ffd76e"/>
  <path d="M16 8V1M23 12l6-3.5M23 20l6 3.5M16 24v7M9 20l-6 3.5M9 12L3 8.5" stroke="#4e6096" stroke-width="1.5"/>
</svg>
