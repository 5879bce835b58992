// The order of the second look's guesses, from the top of this file down. The cheapest and
// likeliest come first, and the first that gives a right CRC ends the search. Each function returns
// whether there was one, and the guesser then has the section.
//
// guesser.stet makes the guesses at a prefix, and replies.stet finds the lines that may be a reply.

must not panic

import ./allowance { Allowance }
import ./budget { Budget }
import ./buffer { Buffer }
import ./closers { Effort }
import ./excerpt { Excerpt }
import ./guesser { Guesser, max_guess }
import ./replies { Choice, Parts, Region }

// `kept` is room to work in.
pub fn try_in_order(
  excerpt: Excerpt,
  effort: Effort,
  edit guesser: Guesser,
  edit kept: Buffer,
  edit budget: Budget,
) -> Bool {
  if effort == :no_guesses { return false }
  if try_quick_guesses(excerpt, edit guesser, edit budget.general) { return true }
  effort == :all_guesses
    and try_slow_guesses(excerpt, edit guesser, edit kept, edit budget.for_slow_guesses(excerpt))
}

// These guess that a prefix is all that's in the way.
fn try_quick_guesses(excerpt: Excerpt, edit guesser: Guesser, edit allowance: Allowance) -> Bool {
  if guesser.try_unmoved_prefix(excerpt, edit allowance)
      or guesser.try_moved_prefix(excerpt.with_short_lead(max_guess), :ignored, edit allowance) {
    return true
  }

  // If the data has the prefix's symbols too, its marks tell the two apart.
  near = excerpt.with_short_lead(guesser.longest_useful_echo() else return false)
  guesser.try_moved_prefix(near, :all_but([]), edit allowance)
    or guesser.try_moved_prefix_under_quotes(near, excerpt.last_line(), edit allowance)
    or guesser.try_moved_prefix_by_each_mark(near, edit allowance)
}

// These guess that there's a reply too, or data that looks like the prefix.
fn try_slow_guesses(
  excerpt: Excerpt,
  edit guesser: Guesser,
  edit kept: Buffer,
  edit allowance: Allowance,
) -> Bool {
  guesser.rescan_without_first_marks(excerpt, edit kept, edit allowance)
    or try_replies(excerpt, :inside, edit guesser, edit kept, edit allowance)
    or try_replies(excerpt, :also_before, edit guesser, edit kept, edit allowance)
    or guesser.try_each_echo_as_data(excerpt, edit allowance)
}

// Whatever is left of the text by a choice of its lines gets a new scanner, and then the quick
// guesses.
fn try_replies(
  excerpt: Excerpt,
  region: Region,
  edit guesser: Guesser,
  edit kept: Buffer,
  edit allowance: Allowance,
) -> Bool {
  if allowance.is_spent() { return false }
  parts = Parts.of(excerpt, region) else return false
  var is_found = false
  _ = offer_choices(parts, choice => {
    allowance.spend(excerpt.text.size)
    parts.keep(choice, edit kept)
    is_found = kept.text().size < excerpt.text.size
      and Excerpt.of(kept.text()) is some(rest)
      and rest.has_number()
      and (guesser.rescan(rest.text, edit allowance)
        or try_quick_guesses(rest, edit guesser, edit allowance))
    is_found or allowance.is_spent()
  })

  is_found
}

// Goes on until `is_done` returns true, and returns whether it did.
fn offer_choices(parts: Parts, is_done: fn(Choice) -> Bool) -> Bool {
  count = parts.count_in_doubt()
  count > 0
    and (is_done(:all_but(0, count))
      or parts.offer_each_shape(is_done)
      or replies.offer_each_run(count, is_done)
      or replies.offer_each_subset(count, is_done))
}
