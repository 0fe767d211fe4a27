// The colors that an activity can have. Each comes with an ink that can be read on it.
import json { Json }

const dark: Literal = "#1d1b2e"
const light: Literal = "#ffffff"

pub table Color | fill: Literal | ink: Literal {
  midnight      | "#34407f"     | light
  blue          | "#3573c9"     | light
  sky           | "#8cc3ee"     | dark
  teal          | "#137f83"     | light
  mint          | "#8fd8c4"     | dark
  forest        | "#3b7d3f"     | light
  lime          | "#b4cf5c"     | dark
  yellow        | "#f4cf47"     | dark
  orange        | "#f2993a"     | dark
  red           | "#cc4433"     | light
  peach         | "#f6bfa0"     | dark
  brown         | "#8d6242"     | light
  sand          | "#d6c29a"     | dark
  pink          | "#f08fb2"     | dark
  berry         | "#a82f6c"     | light
  violet        | "#7a52c0"     | light
  lilac         | "#c5b0ea"     | dark
  slate         | "#5f7083"     | light
}

pub Color is Json
