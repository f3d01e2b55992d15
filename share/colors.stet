// The colors that holds come in. site/style.css has a class for each, such as holds-red.
pub table Color | label: Str {
  yellow        | "Yellow"
  orange        | "Orange"
  pink          | "Pink"
  red           | "Red"
  purple        | "Purple"
  blue          | "Blue"
  green         | "Green"
  black         | "Black"
  white         | "White"
}
