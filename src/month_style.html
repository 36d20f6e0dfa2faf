<style>
body { font: 1.05rem/1.45 Georgia, serif; color: #24201c; background: #fffdf8; max-width: 42rem; margin: 2rem auto; padding: 0 1rem; }
a { color: #7a1f2b; }
nav { display: flex; flex-wrap: wrap; gap: 0.3rem 1.5rem; margin-bottom: 1.5rem; }
h1 { font-weight: normal; margin: 0 0 0.5rem; }
.parish { margin: 0; color: #6b6259; }
.day { display: grid; grid-template-columns: 8.5rem 1fr; gap: 0 1rem; padding: 0.6rem 0; border-top: 1px solid #e3dbcd; break-inside: avoid; }
.day h2 { font-size: 1em; font-weight: normal; margin: 0; }
.sunday h2 { font-weight: bold; }
.day ul { list-style: none; margin: 0; padding: 0; }
.observance strong { color: #7a1f2b; }
.service { padding-left: 6.5rem; }
.times { float: left; margin-left: -6.5rem; }
.day small { display: block; color: #6b6259; }
@media (max-width: 32rem) { .day { display: block; } }
@media print { nav { display: none; } }
</style>
