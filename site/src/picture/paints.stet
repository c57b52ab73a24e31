// The gradients, patterns and clips that the drawings refer to by id. Light comes from the top
// left.
import ../rules/counter
import ../rules/plate

pub view Paints() {
  <defs>
    <linearGradient id="steel" x1="0" y1="0" x2="1" y2="0.35">
      <stop offset="0" stop-color="#8d979f"/>
      <stop offset="0.2" stop-color="#b9c1c7"/>
      <stop offset="0.33" stop-color="#cdd3d7"/>
      <stop offset="0.52" stop-color="#a0a9b1"/>
      <stop offset="0.74" stop-color="#c0c7cc"/>
      <stop offset="1" stop-color="#858f98"/>
    </linearGradient>
    <linearGradient id="pot-steel" x1="0" y1="0" x2="1" y2="1">
      <stop offset="0" stop-color="#f6c9a0"/>
      <stop offset="0.45" stop-color="#c4733f"/>
      <stop offset="1" stop-color="#733517"/>
    </linearGradient>
    <linearGradient id="china" x1="0" y1="0" x2="1" y2="1">
      <stop offset="0.1" stop-color="#e9e6df"/>
      <stop offset="0.8" stop-color="#ffffff"/>
    </linearGradient>
    <radialGradient id="well" cx="0.54" cy="0.55" r="0.55">
      <stop offset="0.8" stop-color="#fdfcf9"/>
      <stop offset="1" stop-color="#d9d5cb"/>
    </radialGradient>
    <radialGradient id="shadow">
      <stop offset="0.72" stop-color="#10161c" stop-opacity="0.5"/>
      <stop offset="1" stop-color="#10161c" stop-opacity="0"/>
    </radialGradient>
    <radialGradient id="pea" cx="0.36" cy="0.32" r="0.72">
      <stop offset="0" stop-color="#c8f08a"/>
      <stop offset="0.4" stop-color="#69b52f"/>
      <stop offset="1" stop-color="#2f7118"/>
    </radialGradient>
    <radialGradient id="caramel" cx="0.4" cy="0.38" r="0.7">
      <stop offset="0" stop-color="#cf7a1c"/>
      <stop offset="1" stop-color="#82370a"/>
    </radialGradient>
    <radialGradient id="crumb" cx="0.42" cy="0.4" r="0.62">
      <stop offset="0" stop-color="#c9822c"/>
      <stop offset="0.65" stop-color="#e3a94d"/>
      <stop offset="1" stop-color="#a8641d"/>
    </radialGradient>
    <radialGradient id="lamplight">
      <stop offset="0" stop-color="#fff0c4" stop-opacity="0.85"/>
      <stop offset="0.5" stop-color="#ffc877" stop-opacity="0.7"/>
      <stop offset="0.76" stop-color="#ff9e42" stop-opacity="0.45"/>
      <stop offset="1" stop-color="#ff7a1a" stop-opacity="0"/>
    </radialGradient>
    <pattern id="tiles" width="16" height="16" x="3" y="9" patternUnits="userSpaceOnUse">
      <rect width="16" height="16" fill="#2a1c18"/>
      <path d="M.2 .2h7.6v7.6h-7.6zM8.2 8.2h7.6v7.6h-7.6z" fill="#5c3226"/>
      <path d="M8.2 .2h7.6v7.6h-7.6zM.2 8.2h7.6v7.6h-7.6z" fill="#512c22"/>
    </pattern>
    <pattern id="weave" width="0.8" height="0.8" patternUnits="userSpaceOnUse">
      <path d="M0 .4h.8M.4 0v.8" stroke="#6b5d45" stroke-opacity="0.16" stroke-width="0.16"/>
    </pattern>
    <clipPath id="worktop"><rect width={counter.length} height={counter.depth}/></clipPath>
    <clipPath id="plate"><circle r={plate.radius}/></clipPath>
  </defs>
}
