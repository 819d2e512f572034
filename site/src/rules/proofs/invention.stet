part of invention

// Words that have no dash come apart at just the dashes that joined them.
proof fn words_split_again(words: [Text]) {
  require words.size > 0 and every word in words { not word.has('-') }
  claim words.join("-").parts('-').size == words.size
  claim every i in 0..words.size { words.join("-").parts('-')[i] == words[i] }

  spec last = words.size - 1
  if last > 0 {
    words_split_again(words[..last])
    prove words.join("-") == words[..last].join("-") + "-" + words[last]
    parts_join(words[..last].join("-"), '-', words[last])
  } else {
    parts_one(words[0], '-')
  }
}
