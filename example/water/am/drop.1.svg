<svg xmlns="http://www.w3.org/2000/svg" viewBox="0 0 100 100"><path d="M50 10L75 60A27 27 0 1 1 25 60Z" fill="blue"/></svg>
