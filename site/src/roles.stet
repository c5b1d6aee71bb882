// A person either takes turns at this device, or is a friend whose ruler was kept.

pub table Role | label: Str {
  player       | "Player"
  friend       | "Friend"
}
