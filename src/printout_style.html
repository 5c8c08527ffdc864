<style>
  body { font-family: Helvetica, Arial, sans-serif; margin: 2em; color: black; background: white; }
  figure {
    display: inline-block; box-sizing: border-box; max-width: 100%; margin: 0 1em 1em 0;
    padding: 0.75em; border: 1px solid #bbb; border-radius: 6px;
    text-align: center; vertical-align: top; break-inside: avoid;
  }
  svg { max-width: 100%; max-height: 22cm; height: auto; }
  path { fill: none; stroke: black; stroke-width: 1.4; }
  rect { fill: white; }
  text { font-size: 15px; }
  .overloaded rect { stroke: #c00; stroke-width: 1.5; }
  .overloaded text { fill: #c00; font-weight: bold; }
</style>
