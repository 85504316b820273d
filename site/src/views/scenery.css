.grass { fill: #bcd39a; }
.network { fill: none; stroke-linecap: round; }
.bank { stroke: #dbe8c4; stroke-width: 60; }
.water { stroke: #92c6d6; stroke-width: 54; }
.curb { stroke: #d6c5a0; stroke-width: 47; }
.street { stroke: #f8efd9; stroke-width: 42; }
.paving { fill: #d6c5a0; }
.ripples { fill: none; stroke: #d9f0f5; stroke-width: 1.6; stroke-linecap: round; }

.shade { fill: #3c5a2c; opacity: 0.18; }
.trunk { fill: #8d6b4c; }
.leaves { fill: #7fae6b; }
.sunlit { fill: #98c17f; }
.needles { fill: #5f9471; stroke: #5f9471; stroke-width: 2; stroke-linejoin: round; }

.bed { fill: #9dbf7f; stroke: #86ad6c; stroke-width: 3; }
.blooms { stroke-width: 7; stroke-linecap: round; }
.pink { stroke: #f0a9b4; }
.white { stroke: #fff6d8; }

.bridge { fill: #e6cda2; }
.planks { stroke: #cfb080; }
.rails { stroke: #9a7550; stroke-width: 4; stroke-linecap: round; }
