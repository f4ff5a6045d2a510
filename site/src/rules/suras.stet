// The sura in which each portion opens, to help a reader find their place. Verse numbers are left
// out, since they differ between the Warsh and Hafs texts.
import ./passage { Numbering }

const by_hizb: List<Text> = [
  "Al-Fatiha", "Al-Baqara", "Al-Baqara", "Al-Baqara", "Al-Baqara", "Al Imran",
  "Al Imran", "Al Imran", "An-Nisa", "An-Nisa", "An-Nisa", "Al-Ma’ida",
  "Al-Ma’ida", "Al-An’am", "Al-An’am", "Al-A’raf", "Al-A’raf", "Al-A’raf",
  "Al-Anfal", "At-Tawba", "At-Tawba", "Yunus", "Hud", "Hud",
  "Yusuf", "Ar-Ra’d", "Al-Hijr", "An-Nahl", "Al-Isra", "Al-Isra",
  "Al-Kahf", "Ta-Ha", "Al-Anbiya", "Al-Hajj", "Al-Mu’minun", "An-Nur",
  "Al-Furqan", "Ash-Shu’ara", "An-Naml", "Al-Qasas", "Al-Ankabut", "Luqman",
  "Al-Ahzab", "Saba", "Ya-Sin", "As-Saffat", "Az-Zumar", "Ghafir",
  "Fussilat", "Az-Zukhruf", "Al-Ahqaf", "Al-Fath", "Adh-Dhariyat", "Ar-Rahman",
  "Al-Mujadila", "Al-Jumu’a", "Al-Mulk", "Al-Jinn", "An-Naba", "Al-A’la",
]

pub fn opening_sura(portion: Int, numbering: Numbering) -> Text {
  by_hizb[(portion - 1) * 60 / numbering.portions]
}

expect opening_sura(1, :juz) == "Al-Fatiha" and opening_sura(30, :juz) == "An-Naba"
expect opening_sura(60, :hizb) == "Al-A’la"
