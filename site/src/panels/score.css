.rating { color: #5d5044; font-size: 13px; line-height: 15px; letter-spacing: 0.08em; }
.rating b { color: #b53f00; }
