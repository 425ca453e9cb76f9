.app { max-width: 100rem; margin: 0 auto; padding: 0 20px 24px; }
header { display: flex; flex-wrap: wrap; align-items: center; gap: 8px 12px; padding: 12px 0 6px; }
h1 { margin: 0; font-size: 1.1rem; }
main { display: grid; gap: 12px; }
