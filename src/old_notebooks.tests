// Notebooks that earlier builds of the game wrote, from the oldest. They all have to go on opening.
import codec

fn from_hex(hex: Str) -> List<u8> { codec.from_hex(hex) else panic("it's hex") }

// The program wrote this before pages had cleared games, after `sssRssdddNVx` on peach 77.
pub fn with_no_cleared_games() -> List<u8> {
  hex = "812f3e64184d8438144c51b2aee2dfe0011e85cbdef17c6406843407b351d5827ae265"
    + "c13682c0ac84c13682c0ac84c13682c00655c13682c00655c13682c00655c036770001"
    + "184e8438144c51b2aee2dfe0001ea957e7f17c6406843407b351d5827ae260e00000"
  from_hex(hex)
}

// The program wrote this before notebooks had checksums, after playing `quick` and typing `Rssq`.
pub fn with_no_checksum() -> List<u8> {
  quick_moves =
    "78bbc13682c03afec13682c03afec13682c03afec13682c0ac84c1585ec00009c13682c0ac84c13682c0"
      + "0655c13682c00655c13682c00655c13682c00655c13682c00655c13682c00655c13682c06348c13682c0"
      + "6348c13682c06348c13682c06348c13682c00655c1585ec03677c13682c06348c13682c06348c13682c0"
      + "0655c13682c00655c13682c03afec13682c03afec13682c03afec13682c03afec13682c03afec13682c0"
      + "3afec1585ec0a1ed"
      + "c08ec5".repeat(158)
  hex = "812f3e62184d8438144c51b2aee2df823407137c"
    + quick_moves
    + "835403908fb8a903181a07011e433aa60a7f6406853407b351d5827ae21af462c13682c0ac84c13682c0"
    + "ac84e00001833407b3517ae2"
    + quick_moves
    + "e001"
  from_hex(hex)
}

// The program wrote this once notebooks had checksums. On peach 77, `ssdddV` was left to end, then
// `NVxN` was typed at once, Enter let 79 settle, and `Rwq` followed.
pub fn with_three_pages() -> List<u8> {
  hex = "6d69980fe02c812f3e66184d8438144c51b2aee2dfe0011ed7253420806406863407b351d5827ae21af46cfa"
    + "78a2c13682c03afec13682c03afec13682c03afec13682c03afec13682c03afec13682c03afec13682c03afe"
    + "c1585ec00009c13682c06348c13682c03afec13682c03afec13682c03afec13682c03afec13682c03afec136"
    + "82c06348c13682c06348c13682c06348c13682c03afec13682c03afec13682c03afec13682c03afec1585ec0"
    + "0009c13682c06348c13682c03afec13682c0ac84c13682c03afec13682c03afec13682c03afec13682c03afe"
    + "c13682c03afec13682c03afec13682c03afec13682c03afec13682c03afec13682c03afec1585ec0a1edc136"
    + "82c06348c13682c00655c13682c0ac84c13682c0ac84c13682c0ac84c13682c0ac84c13682c0ac84c13682c0"
    + "ac84c13682c0ac84c13682c00655c13682c00655c13682c00655c13682c06348c13682c06348c13682c03afe"
    + "c13682c03afec13682c03afec13682c03afec13682c03afec1585ec03677c13682c06348c13682c00655c136"
    + "82c0ac84c13682c0ac84c13682c0ac84c13682c0ac84c13682c0ac84c13682c0ac84c13682c0ac84c13682c0"
    + "0655c13682c00655c13682c00655c13682c00655c13682c00655c13682c00655c13682c06348c13682c06348"
    + "c13682c06348c13682c03afec13682c03afec13682c03afec1585ec09f2cc13682c06348"
    + "c08ec5".repeat(83)
    + "e00100843407b3517ae26cfa65c13682c0ac84c13682c0ac84c13682c00655c13682c00655c13682c00655c0"
    + "3677010001184e8438144c51b2aee2dfe0001eb98d3a20806406863407b351d5827ae21af46cfa60e00001e0"
    + "00184f8438144c51b2aee2df823407137c78d7"
    + "c08ec5".repeat(215)
    + "835403908fb8a9000000011ed763a220806406863407b351d5827ae21af46cfa61c13682c06348e000018434"
    + "07b3517ae26cfa78d7"
    + "c08ec5".repeat(215)
    + "e0010000"
  from_hex(hex)
}
