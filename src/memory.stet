// The file that's kept between runs, and how a run adds to it.
import bytes
import crc
import io
import ./events { Log }
import ./fleet { Fleet, Rating, Records }
import ./input { Refusal }
import ./network { Listing }

// What a run was given. A list replaces the one that's remembered.
pub data News {
  sites: List<Listing>? = none,
  banks: List<Rating>? = none,
  added: Log = Log.new(),
  forgotten: Log = Log.new(),
}

pub data Update { before: Fleet, after: Fleet, rows_added: Int, rows_forgotten: Int }

pub fn load(path: Path) -> Fleet { Fleet.new(decode(io.read(path))) }

// Saves all of the news, or else fails and saves none of it.
pub fn learn(path: Path, news: News) -> Update {
  var update: Update? = none
  io.update(path, saved => {
    var records = if saved is some(contents) { decode(contents) } else { Records {} }
    update = apply(edit records, news)
    encode(records)
  })

  update else panic("a file that was saved has been updated")
}

// The file begins with a checksum, since a damaged time or load would otherwise read as a real one.
fn encode(records: Records) -> List<u8> {
  body = bytes.encode(records)
  concat([crc.crc32(0, body).be_bytes(), body])
}

fn decode(contents: [u8]) -> Records {
  damaged = Refusal { reason: "the memory file is damaged, or isn't this program's" }
  checksum = contents.be32(0) else fail damaged
  if checksum != crc.crc32(0, contents[4..]) { fail damaged }
  bytes.try_decode<Records>(contents[4..]) else fail damaged
}

fn apply(edit records: Records, news: News) -> Update {
  before = Fleet.new(records)
  if news.sites is some(sites) { records.sites = sites }
  if news.banks is some(banks) { records.banks = banks }
  check_names(records, news.added)

  old_size = records.log.size()
  records.log.forget(news.forgotten)
  kept_size = records.log.size()
  records.log.add(news.added)
  Update {
    before,
    after: Fleet.new(records),
    rows_added: records.log.size() - kept_size,
    rows_forgotten: old_size - kept_size,
  }
}

// Catches a misspelled name. One that's no longer listed may still come up in an old log.
fn check_names(records: Records, added: Log) {
  var sites = records.log.site_names(), banks = records.log.bank_names()
  sites.extend(records.sites.map(listing => listing.site))
  banks.extend(records.banks.map(rating => rating.bank))
  if added.site_names().difference(sites).keys().min() is some(site) {
    fail Refusal { reason: "{site} isn't in the list of sites, which --sites gives" }
  }

  if added.bank_names().difference(banks).keys().min() is some(bank) {
    fail Refusal { reason: "{bank} isn't in the list of banks, which --banks gives" }
  }
}
