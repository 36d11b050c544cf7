<style>
.poll-chart { font-family: Arial, Helvetica, "Liberation Sans", sans-serif; fill: #1d232b }
.poll-chart .title { font-weight: bold }
.poll-chart .note { fill: #5d6672 }
.poll-chart .grid { stroke: #e6e8ec }
.poll-chart .axis { stroke: #98a0ab }
.poll-chart .percent { font-size: 12px; fill: #5d6672; text-anchor: end }
.poll-chart .date { font-size: 12px; fill: #5d6672; text-anchor: middle }
.poll-chart .year { font-weight: bold }
.poll-chart polyline { fill: none; stroke-linejoin: round; stroke-linecap: round }
.poll-chart .band { opacity: 0.14 }
.poll-chart .trend { stroke-width: 2.6 }
.poll-chart .gap { stroke-width: 1.4; stroke-dasharray: 1 5 }
.poll-chart .connector { stroke-width: 1; stroke-dasharray: 1 2.5 }
.poll-chart .latest { font-weight: bold }
.poll-chart .detail { font-weight: normal; fill: #5d6672 }
.poll-chart .pole { stroke: #98a0ab; stroke-dasharray: 3 3 }
.poll-chart .event line { stroke: #414a56; stroke-width: 2 }
.poll-chart .event text { fill: #414a56 }
.poll-chart .heading { fill: #5d6672 }
.poll-chart .party, .poll-chart text.clear { font-weight: bold }
.poll-chart .count, .poll-chart .weight, .poll-chart .lean { text-anchor: end }
.poll-chart rect.weight { fill: #98a0ab }
.poll-chart rect.unclear { opacity: 0.35 }
.poll-chart text.unclear { fill: #6b7480 }
.poll-chart .whisker { stroke: #1d232b; stroke-opacity: 0.7 }
</style>
