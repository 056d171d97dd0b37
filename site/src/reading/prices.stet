// What one line of notes says was paid, tip and all.
import ../rules/money { Amount, Cents }
import ./amounts
import ./figures { Figure }
import ./tenders
import ./times
import ./tip_words
import ./troubles { Trouble }
import ./words { Word }

// `paid` has any tip in it. `start` is the place of the price, and `used` has every word that's
// about the money.
pub data Charge { paid: Amount, tip: Cents = 0, start: Int, used: List<Int> }

const including_words: [Str] = ["incl", "including", "includes", "included", "inclusive"]

// These may come between a tip and its figure, as in "10 dollar tip" or "tip of 10".
const link_words: [Str] = [
  "", "a", "the", "her", "his", "of", "for", "as", "in", "was", "is", "dollar", "dollars", "cash",
  "card", "percent",
]

pub fn read(row: [Word]) -> Charge {
  plain = row.map(it => words.simplified(it.text))
  has_extra = plain.any(it => says_tip(it)) or row.any(it => begins_with_plus(it.text))
  price = if has_extra { with_extra(row, plain) } else { alone(row) }

  // "Ana 9.30 65" may have a time or a price, and so may "9.30 + 10 tip".
  has_rival = figures.without_durations(row).any(it => {
    it.start != price.start and (price.start == 0 or not price.used.has(it.start))
  })

  if has_rival and times.is_dotted(row[price.start].text) { fail Trouble.time_or_amount }
  if places(0, row.size).any(it => not price.used.has(it) and may_be_money(row, it)) {
    fail Trouble.uncounted_figure
  }

  price
}

const wrapping = ascii_set("()[]:;=!?")

// Whether a word beside the price could be more money, as 20 could in "$65 shampoo 20".
pub fn may_be_money(row: [Word], at: Int) -> Bool {
  (word, next) = (words.lower_at(row, at), words.lower_at(row, at + 1))
  if (amounts.read_within(word) else 0) == 0 or next == "%" { return false }
  if words.mentions(next, figures.units + ["percent", "off", "discount"]) { return false }
  if amounts.currency_in(word) is not none { return true }

  bare = word.trim_suffix(".").split_in(wrapping).last_where(it => not it.is_empty()) else word[..]
  if not bare.bytes.all(it => it.is_digit()) { return amounts.read(bare) is not none }

  // These are a count, a list's numbering and a card's last digits.
  is_count = bare.size == 1 and (bare == "1" or at == 0 or names_things(next))
  is_numbering = at == 0 and bare != word
  is_card = bare.size == 4 and tenders.named_in(words.lower_at(row, at - 1)) == some(:card)
  not is_count and not is_numbering and not is_card
}

// As in "2 foils", and not "8 dollars".
fn names_things(word: Str) -> Bool {
  plain = words.simplified(word)
  plain.ends_with("s") and plain is not "dollars" | "pounds" | "euros" | "bucks" | "plus"
}

// The amount in "+ 2 tip" only goes with a price, and isn't one.
pub fn is_in(row: [Word]) -> Bool {
  first = sums_of_money(row).first() else return false
  not follows_plus(row, first.start)
    and not words.mentions(words.lower_at(row, first.start - 1), including_words)
}

fn alone(row: [Word]) -> Charge {
  found = figures.likeliest(row)
  first = found.first() else fail Trouble.no_amount
  if found.size > 1 { fail Trouble.several_amounts }
  Charge { paid: first.amount, start: first.start, used: places(first.start, first.end) }
}

// A price and at most one more amount, where the line says how they go together.
fn with_extra(row: [Word], plain: [Text]) -> Charge {
  (found, all) = (sums_of_money(row), places(0, row.size))
  tips = all.filter(it => says_tip(plain[it]))
  in_figures = found.flat_map(it => places(it.start, it.end))
  unread = all.filter(it => {
    is_unread_figure(row, it)
      and not in_figures.has(it)
      and (tips.size > 0 or follows_plus(row, it))
  })

  price = found.first() else fail Trouble.no_amount
  if found.size > 2 { fail Trouble.several_amounts }
  extra = found.get(1)
  is_extra_a_tip = extra is some(second) and tips.any(it => are_linked(row, it, second.start))
  var used = in_figures + tips.filter(it => is_extra_a_tip or plain[it] == "tip")

  if inclusion(row, plain, price, tips) is some(marker) {
    if extra is some(second) and not (is_extra_a_tip and second.amount.abs() < price.amount.abs()) {
      fail Trouble.unclear_tip
    }

    tip_figures = unread.filter(at => tips.any(it => are_linked(row, it, at)))
    used.append(
      [marker] + tip_figures + all.filter(it => it > price.start and plain[it] is "a" | "of")
    )

    written = tip_figures.map(it => row[it].text).first_where(it => not it.has('%')) else ""
    tip = extra?.amount else amounts.read_within(written) else 0
    return Charge { paid: price.amount, tip: tip.abs(), start: price.start, used }
  }

  // In "65 + 10 tip (15%)", the tip is known already.
  if not unread.is_empty() and not (is_extra_a_tip and tips.size == 1) { fail Trouble.unclear_tip }
  if extra is some(second) { check_addition(row, price, second, is_extra_a_tip) }
  paid = Amount.of(found.sum(it => Int(it.amount))) else fail Trouble.no_amount
  last = extra else price
  tip = if tips.any(it => are_linked(row, it, last.start)) { last.amount } else { 0 }
  Charge { paid, tip, start: price.start, used }
}

// The place of the word which says that the price has the tip in it.
fn inclusion(row: [Word], plain: [Text], price: Figure, tips: [Int]) -> Int? {
  tip = try tips.last()
  marker = try places(0, row.size).last_where(at => {
    including_words.has(plain[at]) or (at > price.start and plain[at] is "inc" | "which")
  })

  if plain[..marker].last() is some("not" | "isn t") { return none }
  between = plain[min(marker, tip)..max(marker, tip)]
  is_about_tip = are_linked(row, marker, tip) or between.has("and")
  has_plus = places(price.end, row.size).any(it => follows_plus(row, it))
  if is_about_tip and not has_plus { return marker }

  // "65 incl wash + 10 tip" is clear, but "65 incl wash, 10 tip" isn't.
  if (has_plus and not is_about_tip) or sums_of_money(row).size == 1 { return none }
  fail Trouble.unclear_tip
}

fn check_addition(row: [Word], price: Figure, extra: Figure, is_tip: Bool) {
  is_all_cash = row[..extra.start].any(it => tenders.named_in(it.text) == some(:cash))
  if is_cash_tip(row[extra.end..]) and not is_all_cash { fail Trouble.split_tender }

  has_plus = places(price.end, extra.end).any(it => follows_plus(row, it))
  if not is_tip {
    // As in "Ana cut 65 + color 80", and not "9 Ana cut + color 120".
    could_be_time = price.start == 0 or times.is_dotted(row[price.start].text)
    if follows_plus(row, extra.start) or (has_plus and not could_be_time) { return }
    fail Trouble.unclear_tip
  }

  between = row[price.end..extra.end]
  is_in_brackets = between.count(it => it.text.has('(')) > between.count(it => it.text.has(')'))
  is_too_large = extra.amount.abs() > price.amount.abs()
  if ((is_in_brackets or is_too_large) and not has_plus) or extra.amount < 0 < price.amount {
    fail Trouble.unclear_tip
  }
}

// Whether the words after a tip's figure are like "cash tip" or "tip in cash".
fn is_cash_tip(after: [Word]) -> Bool {
  plain = after.map(it => words.simplified(it.text))
  tip = plain.first_items(3).find_where(it => says_tip(it)) else return false
  how = if plain.get(tip + 1) is some("in" | "by") { plain[tip..] } else { plain[..tip] }
  tenders.named_in(how.join(" ")) == some(:cash)
}

// The figures that aren't a length of time or a percentage.
fn sums_of_money(row: [Word]) -> List<Figure> {
  figures.without_durations(row).filter(it => words.lower_at(row, it.end) is not "%" | "percent")
}

// Whether a word such as "(10", "20%" or "tip:10" has a figure that may be a tip.
fn is_unread_figure(row: [Word], at: Int) -> Bool {
  var bare = words.lower_at(row, at)
  for mark in tip_words.in_notes + ["(", ")", "[", "]", "+", "%", ":", ";", "="] {
    bare = bare.replace(mark, "")
  }

  amounts.read(bare.trim_suffix(".")) is not none
    and not words.mentions(words.lower_at(row, at + 1), figures.units + ["off", "discount"])
}

fn are_linked(row: [Word], a: Int, b: Int) -> Bool {
  places(min(a, b) + 1, max(a, b)).all(at => {
    (link_words.has(words.simplified(row[at].text)) and row[at].text != "+")
      or is_unread_figure(row, at)
  })
}

const not_letters = ascii_set_where(c => not (c is 'a'..='z'))

fn says_tip(lower: Str) -> Bool {
  lower.split_in(not_letters).any(it => tip_words.in_notes.has(it))
}

fn begins_with_plus(word: Str) -> Bool { word.trim_prefix("(").starts_with("+") }

fn follows_plus(row: [Word], at: Int) -> Bool {
  begins_with_plus(row[at].text) or words.lower_at(row, at - 1).trim_prefix("(") is "+" | "plus"
}

fn places(start: Int, end: Int) -> List<Int> {
  List.filled_by(max(end - start, 0), it => start + it)
}
