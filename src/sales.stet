// Verses that have been sold. These are a publisher's purchases, and a writer's sales.
import fields
import server/backend { Now, User }
import ../share/occasion { Occasion }
import ./access { OpenVerse }
import ./account
import ./journey { Usd }
import ./state { State }

pub data Receipt {
  key id: Text,
  title: Text,
  text: Text,
  occasion: Occasion,
  writer: Text,
  publisher: Text,
  editor: Text,
  at: Moment,
  price: Usd,
}

pub Receipt is fields.Fields

export query by_writers(user: User, db: State, now: Now) -> List<Receipt> {
  access.studio_verses(db, user, now).filter_map(verse => receipt_for(db, verse))
}

export query to_my_publisher(user: User, db: State, now: Now) -> List<Receipt> {
  claim succeeds == (access.standing(db, user) is :editor(_))

  // It has each verse that their publisher has bought, once, and no other.
  claim if succeeds and access.standing(db, user) is :editor(publisher_id) {
    every id: Text {
      result.any(it => it.id == id)
        == (db.verses.row(id)?.journey.stage is some(:sold(sale))
          and sale.turn.publisher_id == publisher_id)
    }
  }

  claim if succeeds { result.all_distinct(it => it.id) }

  // Each receipt has the verse's own words, its asking price and the date of its sale.
  claim if succeeds {
    every receipt in result {
      access.open(db, user, now, receipt.id) is some(verse)
        and verse.journey.stage is :sold(sale)
        and (receipt.title, receipt.text) == (verse.words.title, verse.words.text)
        and (receipt.price, receipt.at) == (verse.journey.terms.price, sale.at)
    }
  }

  access.bought_verses(db, user, now).filter_map(verse => receipt_for(db, verse))
}

fn receipt_for(db: State, verse: OpenVerse) -> Receipt? {
  :sold(sale) = verse.journey.stage else return none
  Receipt {
    id: verse.id,
    title: verse.words.title,
    text: verse.words.text,
    occasion: verse.words.occasion,
    writer: account.name_of(db, verse.writer_id),
    publisher: db.publisher_name(sale.turn.publisher_id),
    editor: account.name_of(db, sale.editor_id),
    at: sale.at,
    price: verse.journey.terms.price,
  }
}
