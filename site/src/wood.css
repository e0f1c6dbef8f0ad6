svg { display: block; background: #e6c796 }
circle { fill: none; stroke: #bd9157 }
circle.narrow { stroke: #5a2c0c }
.core { width: 100%; height: 3.25rem; border-radius: 0.5rem }
.disc { width: 9rem; height: 9rem; margin: 0 auto 1rem; border: 5px solid #4a2f1a; border-radius: 50% }
