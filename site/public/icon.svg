<svg xmlns="http://www.w3.org/2000/svg" viewBox="0 0 32 32"><rect width="32" height="32" rx="8" fill="#ff7a1a"/><path d="M13 4q9 7 11 17H13zM5 23h22l-2 5H10q-4-1-5-5z" fill="#fff"/></svg>
