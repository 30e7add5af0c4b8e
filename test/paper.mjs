#!/usr/bin/env node
// Prints the call sheets to a PDF, and checks that no night's row is split between pages.
import assert from "node:assert/strict";
import { withPage } from "./helpers/chromium.mjs";

// For each row of each table, the pages that any of it is on. A tagged PDF lists a row's parts,
// and the page of each.
function pagesOfRows(pdf) {
  const objects = new Map([...pdf.matchAll(/^(\d+) 0 obj\n(.*?)endobj/gms)].map(it => it.slice(1)));
  function pagesOf(part) {
    const references = [...part.matchAll(/(\/Pg |\/P )?(\d+) 0 R/g)];
    return references.flatMap(([, key, id]) => {
      if (key === "/Pg ") return [id];
      return key ? [] : pagesOf(objects.get(id));
    });
  }

  const rows = [...objects.values()].filter(part => part.includes("/S /TR\n"));
  const isHeading = row => objects.get(row.match(/\/K \[(\d+)/)[1]).includes("/S /TH\n");
  return rows.filter(row => !isHeading(row)).map(row => new Set(pagesOf(row)));
}

// Returns the number of pages.
async function printWholeRows(page, roster, description) {
  await page.openBackup(roster);
  await page.click("Call sheets");
  const dates = await page.until(() => {
    const found = [...document.querySelectorAll(".date")].map(date => date.textContent);
    return found.length > 0 && found;
  });
  const options = { preferCSSPageSize: true, generateTaggedPDF: true };
  const { data } = await page.send("Page.printToPDF", options);
  const rows = pagesOfRows(Buffer.from(data, "base64").toString("latin1"));
  assert.equal(rows.length, dates.length, `${description}: not every row was printed`);
  const split = dates.filter((_, at) => rows[at].size !== 1);
  assert.deepEqual(split, [], `${description}: these rows aren't on one page: ${split.join(", ")}`);
  return new Set(rows.flatMap(pages => [...pages])).size;
}

await withPage("2027-03-01T12:00:00Z", async page => {
  const example = await page.backup();
  const withPeople = change => ({
    ...example,
    people: example.people.map(person => ({ ...person, ...change(person) })),
  });

  assert.equal(await printWholeRows(page, example, "the example"), 6);
  const longNames = withPeople(person => ({ name: `${person.name} dos Santos Oliveira` }));
  assert.equal(await printWholeRows(page, longNames, "long names"), 12);

  // Rows of many heights put the end of a page at many points in a row.
  let seed = 1;
  const below = limit => (seed = (seed * 48271) % 2147483647) % limit;
  for (let round = 1; round <= 8; round++) {
    const drawn = withPeople(person => ({
      name: person.name + " de Souza".repeat(below(2 * round)),
      phone: person.phone + " / 3333-4444".repeat(below(round + 1)),
      knows: person.knows.filter(() => below(4) > 0),
    }));
    await printWholeRows(page, drawn, `drawn roster ${round}`);
  }
});
