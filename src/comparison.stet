// Fills templates through both versions, and groups the messages that don't come out the same.
import ./amounts { Amount, magnitude_orders_by_size, nearer_zero_is_transitive }
import ./grammar { Grammar, Missing }
import ./old_filler { OldFiller }
import ./templates { Incomplete, Template }

pub data NamedTemplate { name: Text, template: Template }

// What a message is grouped under.
pub type Heading = changed(word: Text) | missing(Missing) | old_filler_failed(reason: Text)

// One template with one amount. A version's text is none if it couldn't fill the message.
pub data Message {
  template: Text,
  amount: Amount,
  before: Text?,
  after: Text?,
  headings: List<Heading>,  // none if it's unchanged, or its word, or each reason it's not compared
}

fn Message.is_smaller_than(self, other: Message) -> Bool {
  claim result == @amount.is_nearer_zero_than(other.amount)

  proof magnitude_orders_by_size(@amount, other.amount)
  @amount.number.magnitude() < other.amount.number.magnitude()
}

type Outcome = changed | unchanged | not_compared

fn Message.outcome(self) -> Outcome {
  match @headings {
    [] => :unchanged
    [:changed(_)] => :changed
    else => :not_compared
  }
}

pub data Group { count: Int, templates: Set<Text>, smallest: Message }

// Whether a group has these messages and no others, and shows one with none nearer to zero.
spec fn Group.sums_up(self, members: [Message]) -> Bool {
  opaque
  @count == members.size
    and members.has(@smallest)
    and (every member in members { not member.amount.is_nearer_zero_than(@smallest.amount) })
    and every name: Text {
      @templates.has(name) == members.any(member => member.template == name)
    }
}

spec fn holds_just(group: Group?, members: [Message]) -> Bool {
  if group is some(found) { found.sums_up(members) } else { members.is_empty() }
}

spec fn under(heading: Heading, messages: [Message]) -> [Message] {
  messages.filter(message => message.headings.has(heading))
}

pub type Comparison {
  pub readonly groups: Map<Heading, Group> = Map(),
  pub readonly unchanged: Int = 0,
  pub readonly changed: Int = 0,
  pub readonly not_compared: Int = 0,
  messages: ProofOnly<List<Message>> = proof_only([]),  // all that were added, in order
}
  // Each message is in the group for each of its headings, and in no other.
  claim every heading: Heading { holds_just(@groups.get(heading), under(heading, @messages)) }

  // Each message is counted in just one of the totals.
  claim @changed == @messages.count(message => message.outcome() == :changed)
  claim @unchanged == @messages.count(message => message.outcome() == :unchanged)
  claim @changed + @unchanged + @not_compared == @messages.size

// `members` is what the heading's group holds so far.
fn file_under(
  edit groups: Map<Heading, Group>,
  heading: Heading,
  message: Message,
  members: ProofOnly<List<Message>>,
) {
  proved require holds_just(groups.get(heading), members)
  claim holds_just(groups.get(heading), members + [message])
  claim every other: Heading {
    other == heading or identical(groups.get(other), (old groups).get(other))
  }

  edit group = groups.get_or_insert_by(heading, () => {
    Group { count: 0, templates: Set(), smallest: message }
  })

  prove every member in members + [message] {
    if member.amount.is_nearer_zero_than(message.amount) {
      member.amount.is_nearer_zero_than(group.smallest.amount)
        or not message.amount.is_nearer_zero_than(group.smallest.amount)
    }
  } by {
    nearer_zero_is_transitive(member.amount, message.amount, group.smallest.amount)
  }

  group.count += 1
  group.templates.add(message.template)
  if message.is_smaller_than(group.smallest) { group.smallest = message }
}

spec fn has_no_repeats(headings: [Heading]) -> Bool {
  every heading in headings { headings.count(other => other == heading) == 1 }
}

fn Comparison.add(edit self, message: Message) {
  proved require has_no_repeats(message.headings)
  claim @messages == old @messages + [message]

  for at, heading in message.headings {
    invariant every other: Heading {
      holds_just(
        @groups.get(other),
        under(other, @messages) + if message.headings[..at].has(other) { [message] } else { [] },
      )
    }

    file_under(edit @groups, heading, message, proof_only(under(heading, @messages)))
  }

  @messages = proof_only(@messages + [message])
  match message.outcome() {
    :changed => @changed += 1
    :unchanged => @unchanged += 1
    :not_compared => @not_compared += 1
  }
}

// Each slot that takes an ending gets the amount, so that a message has just one spoken word to be
// grouped under. Any other slot is left showing its name.
fn values_for(template: Template, amount: Amount) -> Map<Text, Text> {
  var values = Map<Text, Text>()
  for piece in template.pieces {
    match piece {
      :text(_) => {}
      :value(name) => if not values.has(name) { values[name] = "\{{name}}" }
      :inflected(name, _) => values[name] = amount.written
    }
  }

  values
}

fn fill_both(named: NamedTemplate, amount: Amount, grammar: Grammar) -> Message {
  claim has_no_repeats(result.headings)

  values = values_for(named.template, amount)
  var headings = List<Heading>()
  before: Text? = OldFiller.fill(named.template.source, values) catch e {
    headings.push(:old_filler_failed(e.message))
    none
  }

  after: Text? = named.template.fill(values, grammar) catch e {
    Incomplete(incomplete) = e else panic("every slot has a value, and the amount was parsed")
    for entry in incomplete.missing { headings.push_unique(:missing(entry)) }
    none
  }

  if headings.is_empty() and before != after {
    // The word can only be missing here if the template has no ending, and changed in another way.
    headings.push(:changed(grammar.last_word(amount.number).text)) catch entry {
      headings.push(:missing(entry))
    }
  }

  Message { template: named.name, amount, before, after, headings }
}

pub fn compare(
  named_templates: [NamedTemplate],
  examples: [Amount],
  grammar: Grammar,
) -> Comparison {
  var comparison = Comparison {}
  for amount in examples {
    for named in named_templates { comparison.add(fill_both(named, amount, grammar)) }
  }

  comparison
}
