.app { max-width: 100rem; margin: 0 auto; padding: 0 20px 24px; }
main { display: grid; gap: 12px; }
