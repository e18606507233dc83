// Numbers the keywords of a run of sentences, and counts them. Each core fills a batch of its own,
// and `Vocabulary.of` then gives every word one number for all the batches.

data Usage { sentences: u32 = 0, last_sentence: u32 = 0 }

pub type Batch {
  numbers: Map<Text, u32> = Map(),
  usages: List<Usage> = [],
  first_uses: List<u32> = [],  // The words that have been used, in order of their first use.
  pub readonly words: List<u32> = [],  // Each sentence's words, end to end.
  pub readonly starts: List<Size> = [0],
}

pub fn Batch.new() -> Batch { Batch {} }

pub fn Batch.sentence_count(self) -> Int { @starts.size - 1 }

pub fn Batch.keyword_count(self) -> Size { @usages.size }

// Returns the keyword's number in this batch. That doesn't count as a use.
pub fn Batch.number(edit self, keyword: Str) -> u32 {
  number = @numbers.get_or_insert(keyword, u32(@usages.size))
  if number == @usages.size { @usages.push(Usage {}) }
  number
}

pub fn Batch.keyword(self, number: u32) -> Str { @numbers.key_at(number) }

// Adds a word to the current sentence, unless it's there already.
pub inline fn Batch.add(edit self, word: u32) {
  sentence = u32(@starts.size)
  edit usage = @usages[word]
  if usage.last_sentence == sentence { return }
  if usage.sentences == 0 { @first_uses.push(word) }
  usage.sentences += 1
  usage.last_sentence = sentence
  @words.push(word)
}

pub fn Batch.end_sentence(edit self) { @starts.push(@words.size) }

pub data Word {
  sentences: Int,  // How many have it.
  debut: u32,      // How many words were used before it first was.
}

// Words are numbered from the commonest to the rarest.
pub data Vocabulary {
  words: List<Word>,
  numbers: List<List<u32>>,  // For each batch, this turns its numbers into the vocabulary's.
}

pub fn Vocabulary.of(batches: [Batch]) -> Vocabulary {
  var debuts = Map<Str, u32>(), words = List<Word>()
  var numbers = batches.map(batch => List.filled(batch.usages.size, u32(0)))
  for at, batch in batches {
    for word in batch.first_uses {
      debut = debuts.get_or_insert(batch.keyword(word), u32(words.size))
      if debut == words.size { words.push(Word { sentences: 0, debut }) }
      words[debut].sentences += batch.usages[word].sentences
      numbers[at][word] = debut
    }
  }

  words.sort_by_int(word => -word.sentences)
  var positions = List.filled(words.size, u32(0))
  for at, word in words { positions[word.debut] = u32(at) }
  for at, batch in batches {
    for word in batch.first_uses { numbers[at][word] = positions[numbers[at][word]] }
  }

  Vocabulary { words, numbers }
}
