// Names a report's sections by what goes in them.
import ./mentions { Mentions }
import ./reviews { Side }

// `topic` is a position among the topics, or none if the report has no topics.
pub data Heading { topic: Size?, side: Side }

// The sentence mentions no avoided term, and if there are topics, it mentions the heading's.
pub spec fn Heading.may_take(self, sentence: u32, mentioned: Mentions) -> Bool {
  not mentioned.avoided.has(sentence) and match @topic {
    some(topic) => topic < mentioned.topics.size and mentioned.topics[topic].has(sentence)
    none => mentioned.topics.is_empty()
  }
}
