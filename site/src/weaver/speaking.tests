// Gives a test that has no page the page's own words, with the Spanish from the real catalog.
import messages { Arg, Message, Wording }
import ./phrasebook { Language }

const catalog: Str = embed "../../catalogs/es.json"

pub type Speaking { language: Language, wordings: Map<Text, Wording> }

pub fn Speaking.new(language: Language) -> Speaking {
  var wordings = Map<Text, Wording>()
  for key, text in messages.read_catalog(catalog) {
    (row, _) = key.cut_text(messages.before_original)
    if row.starts_with("site/src/") { wordings[row] = Wording.parse(text) }
  }

  Speaking { language, wordings }
}

pub Speaking is Intl {
  fn format(self, m: Message, args: [Arg]) -> Text {
    if @language == :english { return Intl.format(m, args) }
    wording = @wordings.get(m.key_text()) else panic("{m.key_text()} has no Spanish")
    parts = m.parts(wording, args, plural_form, (digits, _, _) => Text(digits), (_, _, _) => none)
    messages.joined(parts else panic("the Spanish for {m.key_text()} names the wrong values"))
  }

  fn format_list(self, items: [Text], list_type: messages.ListType) -> Text {
    if @language == :english or items.size < 2 { return Intl.format_list(items, list_type) }
    "{items[..items.size - 1].join(", ")} y {items[items.size - 1]}"
  }

  forward format_parts, translate, format_number, format_moment, utc_offset_seconds
  forward format_relative_time, zone_name, first_weekday, decimal_mark, date_order, ranks
  forward language_tag, language_prefix
}

fn plural_form(count: Int, is_ordinal: Bool) -> Text {
  if count == 1 and not is_ordinal { "one" } else { "other" }
}
