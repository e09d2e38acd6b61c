<svg xmlns="http://www.w3.org/2000/svg" viewBox="0 0 48 48" stroke="#3a2a26" stroke-width="2.4" stroke-linecap="round" stroke-linejoin="round">
  <path d="M37 13q5 0 9 1-1 6-10 6z" fill="#f5822b"/>
  <path d="M4 22q7 6 19 2a10 10 0 1 1 13-1q6 4 5 10-2 10-18 10Q4 43 4 22z" fill="#ffd43b"/>
  <path d="M15 31q2 7 10 6t7-7" fill="none"/>
  <path d="M32 13v.6" stroke-width="4"/>
</svg>
