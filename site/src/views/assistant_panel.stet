// The buttons that hand the rest of the budget to the assistant.
import icons { Icon }
import ../rules/advice { Aim }
import ../state/assistant
import ../state/plans

table purpose(aim: Aim) -> Str {
  :concede_less => "Put each point where it prevents the most goals"
  :win_it_high  => "Put each point where it wins the ball most in their half"
}

pub view AssistantPanel() {
  live left = plans.open.left()

  <section id="assistant">
    <h3>
      if @left == 0 {
        "The budget is spent"
      } else {
        "Spend the other {@left.with_noun("point", "points")} for me"
      }
    </h3>
    <div class="row" style.gap="0.3rem">
      for aim in Aim.all {
        <button
          data-tip={purpose(aim)}
          disabled={@left == 0 or assistant.spend.running}
          on.click={assistant.spend(aim)}
        >
          <Icon name={icons.wand_sparkles}/>{aim.label}
        </button>
      }
      if assistant.spend.running {
        <button class="ghost icon" aria-label="Stop spending" on.click={assistant.stop()}>
          <Icon name={icons.circle_stop}/>
        </button>
      }
    </div>
    if assistant.has_given_up {
      <small role="status">"No single point would help any more."</small>
    }
  </section>
}
