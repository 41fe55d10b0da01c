// A see-through shopping bag. It's drawn from the middle of its mouth.

pub view Cloth() {
  <path class="cloth" d="M-67 0H67L64 114Q64 124 54 124H-54Q-64 124-64 114Z"/>
  <path class="weave" d="M-20 4V120M20 4V120M-61 40H61M-61 80H61"/>
}
