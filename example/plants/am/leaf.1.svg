<svg xmlns="http://www.w3.org/2000/svg" viewBox="0 0 100 100"><path d="M20 70Q20 15 80 15Q80 70 20 70" fill="green"/><text x="30" y="90">ቅጠል</text></svg>
