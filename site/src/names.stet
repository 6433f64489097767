// Each egg has a name and a color, so that the list of eggs can be matched with the picture.
pub table EggName | label: Str | color: Literal {
  pearl           | "Pearl"    | "#f7f1e1"
  coral           | "Coral"    | "#ffa38c"
  sunny           | "Sunny"    | "#ffe066"
  fern            | "Fern"     | "#a9e08a"
  iris            | "Iris"     | "#bda9ff"
  rose            | "Rose"     | "#ffadd9"
}
