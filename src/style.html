<style>
@page { margin: 14mm }
body { max-width: 170mm; margin: 0 auto; padding: 4mm; font: 11pt/1.35 sans-serif; color: #111; background: #fff }
h1 { margin: 0; font-size: 17pt }
h2 { margin: 0 0 1mm; font-size: 12pt }
header p { margin: 2mm 0 }
section { break-inside: avoid; padding: 2mm 0; border-top: 1px solid #999 }
.blank { display: inline-block; width: 60mm; border-bottom: 1px solid #111 }
.answer { display: inline-block; min-width: 13mm }
ul { margin: 1mm 0; padding: 0; list-style: none; font-size: 9.5pt }
li { padding-left: 5mm; text-indent: -5mm }
svg { display: block; width: 100% }
svg text { font: 220px sans-serif; text-anchor: middle; fill: #111 }
.front, .back { stroke: #111; stroke-width: 24; stroke-linejoin: round }
.front { fill: #fff8e1 }
.back { fill: #c3d5ea }
.grid { fill: none; stroke: #000; stroke-opacity: 0.3; stroke-width: 10 }
.hole { fill: #111 }
.under-crease { stroke: #fff; stroke-width: 40 }
.crease { stroke: #111; stroke-width: 30; stroke-dasharray: 90 60 }
.halo { fill: none; stroke: #fff; stroke-width: 80; stroke-linecap: round }
.arrow { fill: none; stroke: #9a3412; stroke-width: 32; stroke-linecap: round }
.tip { fill: #9a3412 }
.extra { fill: #e5484d }
.missing { fill: none; stroke: #111; stroke-width: 16 }
.wrong-line { stroke: #e5484d; stroke-width: 24; stroke-dasharray: 90 60 }
</style>
