import system { FakeLog, FakeStdout }

test "the demo prints the book" {
  var stdout = FakeStdout.new()
  code = with Console = edit stdout, Log = FakeLog.new() { main() }
  expect code == 0
  expect stdout.out.utf8_lossy() == """
    @prefix catalog: <https://library.example/catalog/> .
    @prefix schema: <https://schema.org/> .

    catalog:good-omens a schema:Book ;
      schema:author ( catalog:terry-pratchett catalog:neil-gaiman ) ;
      schema:datePublished "1990-05-10"^^<http://www.w3.org/2001/XMLSchema#date> ;
      schema:name "Good Omens"@en ;
      schema:numberOfPages 288 ;
      schema:publisher [ schema:name "Gollancz" ] .

    """
}
