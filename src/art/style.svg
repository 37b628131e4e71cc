<style>
text { font-family: Verdana, "DejaVu Sans", sans-serif; font-size: 20px; fill: #26303a }
.title { font-size: 42px; font-weight: bold }
.heading { font-size: 24px; font-weight: bold }
.quiet { fill: #5d6873 }
.small { font-size: 15px; fill: #5d6873 }
.middle, .number, .mystery { text-anchor: middle }
.end { text-anchor: end }
.number { font-size: 19px; font-weight: bold; fill: #fff }
.mystery { font-size: 52px; font-weight: bold; fill: #c2571a }
.foot { fill: #b9824a; stroke: #6b4520; stroke-width: 1.5; stroke-linejoin: round }
.beam, .post { stroke: #6b4520; stroke-width: 7; stroke-linecap: round }
.dish { fill: #d5dde4; stroke: #5d6873; stroke-width: 1.5; stroke-linejoin: round }
.pivot { fill: #f3d27a; stroke: #6b4520; stroke-width: 1.5 }
.card { fill: #fff; stroke: #d5dde4; stroke-width: 2 }
.card.question { fill: #fff8ea; stroke: #e9b873 }
.card.changed { fill: #e3f1ff; stroke: #2f7fd0; stroke-width: 5 }
.card.source { stroke: #2f7fd0; stroke-width: 3; stroke-dasharray: 10 8 }
.card.spare { fill: #eee }
.card.spare ~ g { opacity: .45 }
.card.solved { fill: #e8f8e4; stroke: #3d9a3a; stroke-width: 5 }
.blank { stroke: #26303a; stroke-width: 1.5 }
</style>
