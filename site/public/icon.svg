<svg xmlns="http://www.w3.org/2000/svg" viewBox="0 0 24 24"><rect x="1" y="3" width="22" height="5" rx="2.5" fill="#5b5bd6"/><rect x="4.5" y="9.5" width="15" height="5" rx="2.5" fill="#12a594"/><rect x="8" y="16" width="8" height="5" rx="2.5" fill="#d6409f"/></svg>
