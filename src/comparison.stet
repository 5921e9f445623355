// Fills templates through both versions, and groups the messages that don't come out the same.
import ./amounts { Amount }
import ./grammar { Grammar, Missing }
import ./old_filler { OldFiller }
import ./templates { Incomplete, Template }

pub data NamedTemplate { name: Text, template: Template }

// One template with one amount. A version's text is none if it couldn't fill the message.
pub data Message { template: Text, amount: Amount, before: Text?, after: Text? }

fn Message.is_smaller_than(self, other: Message) -> Bool {
  @amount.number.magnitude() < other.amount.number.magnitude()
}

// What a message is grouped under.
pub type Heading = changed(word: Text) | missing(Missing) | old_filler_failed(reason: Text)

pub data Group { count: Int, templates: Set<Text>, smallest: Message }

pub type Comparison {
  pub readonly groups: Map<Heading, Group> = Map(),
  pub readonly unchanged: Int = 0,
  pub readonly changed: Int = 0,
  pub readonly not_compared: Int = 0,
  filed: ProofOnly<List<(Heading, Message)>> = proof_only([]),  // all that was put in a group
}
  // Every message that was filed has its group, whose example is no larger than it.
  claim every entry in @filed {
    @groups.get(entry.0) is some(group) and not entry.1.is_smaller_than(group.smallest)
  }

  // A group's example is one of its own messages, and its count is exact.
  claim every heading, group in @groups { @filed.has((heading, group.smallest)) }
  claim every heading, group in @groups { group.count == @filed.count(entry => entry.0 == heading) }

fn Comparison.file_under(edit self, heading: Heading, message: Message) {
  claim @filed == old @filed + [(heading, message)]

  @filed = proof_only(@filed + [(heading, message)])
  edit group = @groups.get_or_insert_by(heading, () => {
    Group { count: 0, templates: Set(), smallest: message }
  })

  group.count += 1
  group.templates.add(message.template)
  if message.is_smaller_than(group.smallest) { group.smallest = message }
}

// Each slot that takes an ending gets the amount, so that a message has just one spoken word to be
// grouped under. Any other slot is left showing its name.
fn values_for(template: Template, amount: Amount) -> Map<Text, Text> {
  var values = Map<Text, Text>()
  for piece in template.pieces {
    match piece {
      :text(_) => {}
      :value(name) => if not values.has(name) { values[name] = "\{{name}}" }
      :inflected(name, _) => values[name] = amount.written
    }
  }

  values
}

fn Comparison.add(edit self, named: NamedTemplate, amount: Amount, grammar: Grammar) {
  values = values_for(named.template, amount)
  var problems = List<Heading>()
  before: Text? = OldFiller.fill(named.template.source, values) catch e {
    problems.push(:old_filler_failed(e.message))
    none
  }

  after: Text? = named.template.fill(values, grammar) catch e {
    Incomplete(incomplete) = e else panic("every slot has a value, and the amount was parsed")
    for entry in incomplete.missing { problems.push(:missing(entry)) }
    none
  }

  message = Message { template: named.name, amount, before, after }
  if problems.is_empty() and before != after {
    // The word can only be missing here if the template has no ending, and changed in another way.
    @file_under(:changed(grammar.last_word(amount.number).text), message) catch entry {
      problems.push(:missing(entry))
    }
  }

  for problem in problems { @file_under(problem, message) }
  if not problems.is_empty() {
    @not_compared += 1
  } else if before != after {
    @changed += 1
  } else {
    @unchanged += 1
  }
}

pub fn compare(
  named_templates: [NamedTemplate],
  examples: [Amount],
  grammar: Grammar,
) -> Comparison {
  var comparison = Comparison {}
  for amount in examples {
    for named in named_templates { comparison.add(named, amount, grammar) }
  }

  comparison
}
