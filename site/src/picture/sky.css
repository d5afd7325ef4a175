.snowflake { fill: #e8eeff; animation: fall 11s linear infinite }
.gust { fill: none; stroke: #aab6ee66; stroke-width: 2; animation: blow 2.2s linear infinite }

@keyframes fall { to { translate: 24px 528px } }
@keyframes blow { from { translate: -170px 0 } to { translate: 900px 20px } }
