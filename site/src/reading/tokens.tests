import ../review/checking { reported, reviewed }
import ../rules/fixtures { mourning }

test "the ligatures of a PDF hide nobody, in a draft or in a name" {
  expect reported("Defendants three to ﬁve shall pay.") == ["Defendants three to ﬁve: 4 5"]
  expect reported("Plaintiﬀ No.1 shall pay.") == ["Plaintiﬀ No.1: 1"]
  expect reported("The ﬁfth and sixth defendants") == ["ﬁfth and sixth defendants: 5"]
  expect reviewed("Rafiq Khan shall pay.", case: mourning("Raﬁq Khan")).count(:flagged) == 1
}

test "nor does another keyboard's way of typing a letter or a dash" {
  expect reviewed("\u{91c}\u{93c}हीर खान", case: mourning("\u{95b}हीर खान")).count(:flagged) == 1
  dash = each("\u{ff0d}", "\u{fe63}", "\u{2e3a}")
  expect reported("Defendants 3{dash}6") == ["Defendants 3{dash}6: 4 5"]
}
