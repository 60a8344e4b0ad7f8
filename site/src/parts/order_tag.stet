// The words that show that a customer is waiting for a tank.
pub view OrderTag() { <span class="order-tag">"On order"</span> }
