import widgets/floating
import widgets/tooltips { Tooltips }
import ./chart/stage { Stage }
import ./ending/ending { Ending }
import ./essay/any_price { AnyPrice }
import ./essay/cover { Cover }
import ./essay/guessing { GuessWhoStays }
import ./essay/the_bands { TheBands }
import ./essay/the_deductible { TheDeductible }
import ./essay/the_renewals { TheRenewals }
import ./essay/the_review { TheReview }
import ./essay/the_rival { TheRival }
import ./essay/the_town { TheTown }
import ./essay/verdict { Verdict }
import ./essay/who_pays { WhoPays }
import ./essay/your_price { PickPremium }
import ./state/leaving

view Page() {
  <Cover/>
  <main>
    <div class="story">
      <Stage/>
      <div class="text">
        <TheTown/>
        <PickPremium/>
        <GuessWhoStays/>
        <TheRenewals/>
        <Verdict/>
        <AnyPrice/>
        <TheBands/>
        <TheRival/>
        <TheDeductible/>
        <TheReview/>
        <WhoPays/>
      </div>
    </div>
    <Ending/>
  </main>
  <Tooltips
    popup_class={if leaving.hides_tooltip { "unasked" } else { none }}
    delay={60ms}
    placement={floating.Placement { side: :top, align: :center }}
  />
}
