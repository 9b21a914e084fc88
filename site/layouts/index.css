/* Every style that depends on the screen's size is in this folder. A screen gets frame.css, any parts
   of compact.css that it's small enough for, and exactly one of the five layouts:

                   |               width in px
     height in px  | under 568       568 to 600       601 to 932       933 to 1000   over 1000
     --------------+---------------------------------------------------------------------------
     over 500      | upright_phone   upright_phone    stacked          stacked       wide
     431 to 500    | upright_phone   upright_phone    low_window       low_window    low_window
     up to 430     | upright_phone   sideways_phone   sideways_phone   low_window    low_window

   A view's own sheet comes after these, so each rule here starts with .game, to outrank it. */
@import "./frame.css";
@import "./compact.css";
@import "./wide.css";
@import "./stacked.css";
@import "./low_window.css";
@import "./upright_phone.css";
@import "./sideways_phone.css";
