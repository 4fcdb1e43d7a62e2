fn written(number: SeasonNumber?, present: Str) -> Text { "{address_of(number, present)}" }

test written {
  10, "/"                       => "/?season=10"
  7, "/?from=mail&season=007#a" => "/?season=7"
  3, "/index.html#a?b"          => "/index.html?season=3"
  3, "//example.com/"           => "/?season=3"
  none, "/?season=10"           => "/"
}
