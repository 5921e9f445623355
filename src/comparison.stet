// Fills templates through both versions, and groups the messages that don't come out the same.
part proofs/comparison

import glue
import ./amounts { Amount, magnitude_orders_by_size, nearer_zero_is_transitive }
import ./grammar { Grammar, Missing, word_entry }
import ./old_filler { OldFiller }
import ./templates { Incomplete, Piece, Template }

pub data NamedTemplate { name: Text, template: Template }

// What a message is grouped under.
pub type Heading = changed(word: Text) | missing(Missing) | old_filler_failed(reason: Text)

// One template with one amount. A version's text is none if it couldn't fill the message.
pub data Message {
  template: Text,
  amount: Amount,
  before: Text?,
  after: Text?,
  headings: List<Heading>,  // none if it's unchanged, or its word, or each reason it's not compared
}

fn Message.is_smaller_than(self, other: Message) -> Bool {
  claim result == @amount.is_nearer_zero_than(other.amount)

  proof magnitude_orders_by_size(@amount, other.amount)
  @amount.number.magnitude() < other.amount.number.magnitude()
}

type Outcome = changed | unchanged | not_compared

fn Message.outcome(self) -> Outcome {
  match @headings {
    [] => :unchanged
    [:changed(_)] => :changed
    else => :not_compared
  }
}

pub data Group { count: Int, templates: Set<Text>, smallest: Message }

// Whether a group has these messages and no others, and shows one with none nearer to zero.
spec fn Group.sums_up(self, members: [Message]) -> Bool {
  opaque
  @count == members.size
    and members.has(@smallest)
    and (every member in members { not member.amount.is_nearer_zero_than(@smallest.amount) })
    and every name: Text {
      @templates.has(name) == members.any(member => member.template == name)
    }
}

spec fn holds_just(group: Group?, members: [Message]) -> Bool {
  if group is some(found) { found.sums_up(members) } else { members.is_empty() }
}

spec fn under(heading: Heading, messages: [Message]) -> [Message] {
  messages.filter(message => message.headings.has(heading))
}

pub type Comparison {
  pub readonly groups: Map<Heading, Group> = Map(),
  pub readonly unchanged: Int = 0,
  pub readonly changed: Int = 0,
  pub readonly not_compared: Int = 0,
  messages: ProofOnly<List<Message>> = proof_only([]),  // all that were added, in order
}
  // Each message is in the group for each of its headings, and in no other.
  claim every heading: Heading { holds_just(@groups.get(heading), under(heading, @messages)) }

  // Each message is counted in just one of the totals.
  claim @changed == @messages.count(message => message.outcome() == :changed)
  claim @unchanged == @messages.count(message => message.outcome() == :unchanged)
  claim @changed + @unchanged + @not_compared == @messages.size

// `members` is what the heading's group holds so far.
fn file_under(
  edit groups: Map<Heading, Group>,
  heading: Heading,
  message: Message,
  members: ProofOnly<List<Message>>,
) {
  proved require holds_just(groups.get(heading), members)
  claim holds_just(groups.get(heading), members + [message])
  claim every other: Heading {
    other == heading or identical(groups.get(other), (old groups).get(other))
  }

  edit group = groups.get_or_insert_by(heading, () => {
    Group { count: 0, templates: Set(), smallest: message }
  })

  prove every member in members + [message] {
    if member.amount.is_nearer_zero_than(message.amount) {
      member.amount.is_nearer_zero_than(group.smallest.amount)
        or not message.amount.is_nearer_zero_than(group.smallest.amount)
    }
  } by {
    nearer_zero_is_transitive(member.amount, message.amount, group.smallest.amount)
  }

  group.count += 1
  group.templates.add(message.template)
  if message.is_smaller_than(group.smallest) { group.smallest = message }
}

spec fn has_no_repeats(headings: [Heading]) -> Bool {
  every heading in headings { headings.count(other => other == heading) == 1 }
}

fn Comparison.add(edit self, message: Message) {
  proved require has_no_repeats(message.headings)
  claim @messages == old @messages + [message]

  for at, heading in message.headings {
    invariant every other: Heading {
      holds_just(
        @groups.get(other),
        under(other, @messages) + if message.headings[..at].has(other) { [message] } else { [] },
      )
    }

    file_under(edit @groups, heading, message, proof_only(under(heading, @messages)))
  }

  @messages = proof_only(@messages + [message])
  match message.outcome() {
    :changed => @changed += 1
    :unchanged => @unchanged += 1
    :not_compared => @not_compared += 1
  }
}

// Each slot that takes an ending gets the amount, so that a message has just one spoken word to be
// grouped under. Any other slot is left showing its name.
fn values_for(template: Template, amount: Amount) -> Map<Text, Text> {
  claim every piece in template.pieces {
    if piece is :inflected(name, _) { result.get(name) == amount.written }
  }

  var values = Map<Text, Text>()
  for piece in template.pieces {
    match piece {
      :text(_) => {}
      :value(name) => if not values.has(name) { values[name] = "\{{name}}" }
      :inflected(name, _) => values[name] = amount.written
    }
  }

  values
}

// Whether both versions filled the message, and it didn't come out the same.
spec fn Message.differs(self) -> Bool {
  @before is some(before) and @after is some(after) and before != after
}

// Whether a slot gets no ending for this amount, for want of this entry.
spec fn needs(template: Template, amount: Amount, grammar: Grammar, entry: Missing) -> Bool {
  any piece in template.pieces {
    piece is :inflected(_, case) and grammar.lacks(amount, case, entry)
  }
}

// Whether a message has the headings that it should, and no others.
spec fn Message.is_headed_rightly(self, template: Template, grammar: Grammar) -> Bool {
  spoken = grammar.word_for(@amount)
  (every word: Text {
    @headings.has(:changed(word)) == (@differs() and spoken is some(found) and found.text == word)
  })
    and (every entry: Missing {
      @headings.has(:missing(entry))
        == (needs(template, @amount, grammar, entry)
          or (@differs() and spoken is none and entry == word_entry(@amount)))
    })
    and @headings.any(heading => heading is :old_filler_failed(_)) == (@before is none)
    and (@outcome() == :changed) == (@differs() and spoken is not none)
    and (@outcome() == :unchanged) == (@before is not none and @before == @after)
}

// Whether a message is this template with this amount, and has the new filler's text if it has any.
spec fn Message.is_of(self, named: NamedTemplate, amount: Amount, grammar: Grammar) -> Bool {
  opaque
  values = values_for(named.template, amount)
  @template == named.name
    and @amount == amount
    and (if @after is some(text) {
      named.template.fill(values, grammar) returns filled and filled == text
    } else {
      named.template.fill(values, grammar) fails Incomplete
    })
    and @is_headed_rightly(named.template, grammar)
}

// What one version made of a message: its text, or else a heading for each reason that it has none.
data Attempt { text: Text? = none, failures: List<Heading> = [] }

fn try_old_filler(template: Template, values: Map<Text, Text>) -> Attempt {
  claim OldFiller.fill.calls.map(call => call.result) == [result.text]
  claim if result.text is none {
    result.failures is [:old_filler_failed(reason)]
      and any OldFiller.fill failed glue.LibraryError(error) { error.message == reason }
  } else {
    result.failures.is_empty()
  }

  text = OldFiller.fill(template.source, values) catch e {
    return Attempt { failures: [:old_filler_failed(e.message)] }
  }

  Attempt { text }
}

fn try_new_filler(template: Template, values: Map<Text, Text>, grammar: Grammar) -> Attempt {
  claim if result.text is some(text) {
    template.fill(values, grammar) returns filled and filled == text and result.failures.is_empty()
  } else {
    template.fill(values, grammar) fails Incomplete and not result.failures.is_empty()
  }

  // It has a heading for each entry that a slot needs, once, and no other.
  claim has_no_repeats(result.failures)
  claim every heading: Heading {
    result.failures.has(heading)
      == (heading is :missing(entry)
        and template.pieces.any(piece => piece.needs(values, grammar, entry)))
  } by {
    covered_slots_need_nothing(template, values, grammar)
  }

  text = template.fill(values, grammar) catch e {
    Incomplete(incomplete) = e else panic("every slot has the amount, or its name in braces")
    return Attempt { failures: incomplete.missing.map(entry => Heading.missing(entry)) }
  }

  Attempt { text }
}

// The word can only be missing here if the template has no ending, and changed in another way.
fn heading_of_change(amount: Amount, grammar: Grammar) -> Heading {
  word = grammar.last_word(amount) catch entry { return :missing(entry) }
  :changed(word.text)
}

// A message is only compared if both versions filled it.
fn headings_for(
  before: Attempt,
  after: Attempt,
  amount: Amount,
  grammar: Grammar,
) -> List<Heading> {
  if before.text is none or after.text is none { return before.failures + after.failures }
  if before.text == after.text { [] } else { [heading_of_change(amount, grammar)] }
}

fn fill_both(named: NamedTemplate, amount: Amount, grammar: Grammar) -> Message {
  claim result.is_of(named, amount, grammar) by {
    needs_of_slots(named.template, amount, values_for(named.template, amount), grammar)
  }

  claim has_no_repeats(result.headings)

  // The old text is the old filler's one answer, for the same template and values.
  claim OldFiller.fill.calls.map(call => call.result) == [result.before]
  claim every reason: Text {
    if result.headings.has(:old_filler_failed(reason)) {
      any OldFiller.fill failed glue.LibraryError(error) { error.message == reason }
    }
  }

  claim before OldFiller.fill(source, given) {
    source == named.template.source and given == values_for(named.template, amount)
  }

  values = values_for(named.template, amount)
  before = try_old_filler(named.template, values)
  after = try_new_filler(named.template, values, grammar)
  headings = headings_for(before, after, amount, grammar)
  Message { template: named.name, amount, before: before.text, after: after.text, headings }
}

pub fn compare(
  named_templates: [NamedTemplate],
  all_amounts: [Amount],
  grammar: Grammar,
) -> Comparison {
  // There's one message for each amount in each template, and the groups and totals are of those.
  spec width = named_templates.size
  claim result.messages.size == all_amounts.size * width
  claim every at, message in result.messages {
    message.is_of(named_templates[at % width], all_amounts[at / width], grammar)
  }

  claim OldFiller.fill.calls.map(call => call.result)
    == result.messages.map(message => message.before)

  var comparison = Comparison {}
  for row, amount in all_amounts {
    invariant comparison.messages.size == row * width
    invariant every at, message in comparison.messages {
      message.is_of(named_templates[at % width], all_amounts[at / width], grammar)
    }

    invariant OldFiller.fill.calls.map(call => call.result)
      == comparison.messages.map(message => message.before)

    for column, named in named_templates {
      invariant comparison.messages.size == row * width + column
      invariant every at, message in comparison.messages {
        message.is_of(named_templates[at % width], all_amounts[at / width], grammar)
      }

      invariant OldFiller.fill.calls.map(call => call.result)
        == comparison.messages.map(message => message.before)

      proof index_splits(row, column, width)
      comparison.add(fill_both(named, amount, grammar))
    }
  }

  comparison
}
