// A publisher's purchases and the studio's sales, which are the same table from either side.
import icons { Icon }
import locale
import extra/data_table { Column, DataTable }
import widgets/dialog
import widgets/toasts
import ../../src/sales { Receipt }
import ./parts { Empty }
import ./shell { Shell }
import ./verse_card { VerseCard, VerseLabel }
import ./wording

view PurchasesScreen() at "/purchases" in Shell {
  live receipts = await Server.sales.to_my_publisher()

  <title>"Purchases"</title>
  <header>
    <hgroup>
      <h1>"Purchases"</h1><p>"Every verse that you and your colleagues have bought."</p>
    </hgroup>
  </header>
  if @receipts.is_empty() {
    <Empty icon={icons.library_big} title="No purchases yet">
      <p>"A verse that you buy stays here for good."</p>
    </Empty>
  } else {
    <Ledger receipts={@receipts} other_party={data_table.column("editor", "Bought by")}/>
  }
}

view SalesScreen() at "/sales" in Shell {
  live receipts = await Server.sales.by_writers()

  <title>"Sales"</title>
  <header>
    <hgroup><h1>"Sales"</h1><p>"What has sold, to whom and for how much."</p></hgroup>
  </header>
  if @receipts.is_empty() {
    <Empty icon={icons.receipt} title="No sales yet">
      <p>"When a publisher buys a verse, it will be listed here."</p>
    </Empty>
  } else {
    <Ledger
      receipts={@receipts}
      other_party={data_table.column("publisher", "Publisher", filter: true)}
    />
  }
}

view Ledger(receipts: List<Receipt>, other_party: Column) {
  live columns = [
    data_table.column("title", "Verse", also_shows: ["text", "occasion"]),
    data_table.column("writer", "Writer", filter: true),
    other_party,
    data_table.column("at", "Date"),
    data_table.column("price", "Price"),
  ]
  live table = data_table.table(receipts, it => it.id, @columns, default_sort: "-at")
  live matching = @table.matching_rows()
  var opened_id = ""

  <dl class="stats">
    <div><dt>"Verses"</dt><dd>"{@matching.size}"</dd></div>
    <div><dt>"Total"</dt><dd>{wording.dollars(@matching.sum(it => it.price))}</dd></div>
  </dl>
  <DataTable table={@table} label="Sold verses">
    view cell(receipt, field) {
      match field {
        "title" => <VerseLabel occasion={receipt.occasion} text={receipt.text}>
          <button class="plain row-link" on.click={@opened_id = receipt.id}>{receipt.title}</button>
        </VerseLabel>
        "at" => "{locale.moment_date(receipt.at)}"
        "price" => "{wording.dollars(receipt.price)}"
        else => "{@table.cell_text(receipt, field)}"
      }
    }
  </DataTable>
  if receipts.first_where(it => it.id == @opened_id) is some(receipt) {
    <ReceiptDialog receipt={receipt} on.close={@opened_id = ""}/>
  }
}

view ReceiptDialog(receipt: Receipt, on.close) {
  action copy_words() {
    skip if running

    if await Clipboard.write(receipt.text) {
      toasts.show("The words have been copied.", kind: :success)
    } else {
      toasts.show("This browser wouldn't copy them. Select the words instead.", kind: :error)
    }
  }

  <dialog.Dialog aria-label={receipt.title} on.close={on.close()}>
    <div class="stack">
      <VerseCard
        title={receipt.title}
        occasion={receipt.occasion}
        text={receipt.text}
        writer={receipt.writer}
      />
      <p class="muted">
        "{receipt.editor} bought this for {receipt.publisher} on {locale.date_time(receipt.at)}, "
        "at {wording.dollars(receipt.price)}."
      </p>
      <div class="row">
        <button on.click={copy_words()}><Icon name={icons.copy_icon}/>"Copy the words"</button>
        <button class="end" on.click={on.close()}>"Close"</button>
      </div>
    </div>
  </dialog.Dialog>
}
