import test_tabs { css, open_tab }

test "every stage is drawn" with test_tabs { expect open_tab("/").count(css(".creature")) == 21 }
