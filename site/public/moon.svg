<svg xmlns="http://www.w3.org/2000/svg" viewBox="0 0 100 100"><rect width="100" height="100" rx="22" fill="#26224f"/><path d="M56 16a35 35 0 1 0 28 48A29 29 0 0 1 56 16" fill="#ffd98a"/></svg>
