// How long each stage runs before the page widens it by itself.
pub table Schedule | minutes: Int? {
  off              | none
  every_15         | 15
  every_30         | 30
  every_45         | 45
}
