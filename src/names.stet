// Decides whether a person could tell two names apart.
import unicode
import ./refusal { Problem }
import ./row

// What a person sees of a text, which leaves out invisible characters, the kind and number of
// spaces, and how an accent is encoded.
pub fn appearance(text: Str) -> Text {
  visible = unicode.split_where(text, char => unicode.is_default_ignorable(char)).join("")
  unicode.nfc(unicode.words(visible).join(" "))
}

pub fn is_blank(name: Str) -> Bool { appearance(name).is_empty() }

// All the spellings of a rack's name have the same key, in any case. Turkish pairs ı with I and i
// with İ, so those four count as one letter.
pub fn rack_key(printed: Str) -> Text {
  unicode.name_key(unicode.upper(appearance(printed))).replace("i\u{307}", "i")
}

// The names that the file has used so far, a rack's under its key, and a server's under the way
// that it looks.
pub type Names { racks: Map<Text, Text> = Map(), servers: Map<(Text, Text), Text> = Map() }

pub fn Names.new() -> Names { Names {} }

pub spec fn Names.has(self, rack: Str, server: Str) -> Bool {
  @racks.get(rack_key(row.printed(rack))) == rack
    and @servers.has((rack, appearance(row.printed(server))))
}

// The electrician finds a server by its printed names, so those mustn't fit any other.
pub fn Names.add(edit self, rack: Str, server: Str) -> Problem? {
  first = @racks.get_or_insert(rack_key(row.printed(rack)), rack)
  if first != rack {
    looks_alike = appearance(row.printed(first)) == appearance(row.printed(rack))
    return if looks_alike { :look_alike } else { :rack_case }
  }

  earlier = try @servers.put((rack, appearance(row.printed(server))), server)
  if earlier == server { :repeated_server } else { :look_alike }
}
