// How the figures are worked out, for a reader who wants to check them.
pub view Method() {
  <footer class="method">
    <div>
      <h2>"Every cent is somewhere"</h2>
      <p>
        "Each time entry is followed by itself, so any selection of them reconciles. Labels on charts are rounded, and the sum at the top is exact."
      </p>
    </div>
    <div>
      <h2>"Cuts go back to the work"</h2>
      <p>
        "A cut aimed at one entry stays there. A general cut, a payment or a write-off is shared by what's still owed on each entry, and a fixed fee by standard value."
      </p>
    </div>
    <div>
      <h2>"Paid work can still be cut"</h2>
      <p>
        "An entry cut first takes what's owed on its entry. Any more frees that entry's cash, which moves to the bill's other entries on the cut's date, shared as a payment is. There are no refunds, so a cut can't be more than is owed and paid on its entry, or than is owed on the bill."
      </p>
    </div>
    <div>
      <h2>"Waiting isn't losing"</h2>
      <p>
        "Unbilled work keeps its whole standard value until the day it's billed. An unpaid balance is outstanding until a partner cuts it or writes it off."
      </p>
    </div>
    <div>
      <h2>"Age is in calendar days"</h2>
      <p>
        "Unbilled work ages from each entry's date, and an unpaid balance from its bill's date, up to the slider's day. Until the books' last month is over, its last stop is today, or the date of any later record. No payment or cut resets that, and age alone never makes a loss."
      </p>
    </div>
    <div>
      <h2>"A bill you raise is like any other"</h2>
      <p>
        "It's for one matter's unbilled work, hourly or at a fixed fee, and is dated at the slider's last stop. It changes no recorded value, cash, other bill or earlier month. Undo takes back its changes, and then the bill."
      </p>
    </div>
    <div>
      <h2>"Old bills can go in one step"</h2>
      <p>
        "With one client chosen, you can write off all that it owes on bills over 90 days old, whatever the other filters. Each is an ordinary write-off, and is undone on its own bill. No cash, other client or earlier month changes. Unbilled work is never written off, however old."
      </p>
    </div>
  </footer>
}
