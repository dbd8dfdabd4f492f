-- A small dump; try it with --size 300.
USE procurement;
SET currency = 'EUR';

CREATE TABLE parts (id INT, name TEXT, price DECIMAL(8, 2));

INSERT INTO parts (id, name, price) VALUES
  (1, 'Bolt; M8 (zinc)', 0.12),
  (2, 'O''Brien gasket', 1.40),
  (3, 'Pipe, 3/4" -- threaded', 6.75),
  (4, 'Flange /* DN50 */', 18.00),
  (5, 'Valve),(ball', 42.10),
  (6, 'Pump', 310.00);

SET currency = 'USD';

DELIMITER $$
CREATE PROCEDURE reprice(factor DECIMAL)
BEGIN
  IF factor > 0 THEN
    UPDATE parts SET price = CASE WHEN price > 100 THEN price ELSE price * factor END;
  END IF;
END$$

BEGIN$$
INSERT INTO parts VALUES (7, 'Washer', 0.02), (8, 'Nut', 0.05)$$
COMMIT$$
DELIMITER ;

CALL reprice(1.05);
